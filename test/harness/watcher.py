"""These slow models find the notes from the planets' positions, and share no code with the page."""
import cmath, collections, itertools, math


def place(body, day):
    distance = body["orbit"]["radius"] / 100
    turns = body["orbit"]["phase"] / 360e6 + day / (365.256 * distance ** 1.5)
    return cmath.rect(distance, math.tau * turns)


def watch(home, other, slot, days):
    """Lists each day on which one planet passes a slot, and whether it's going forward then."""
    toward_slot = cmath.rect(1, math.tau * slot / 120)
    lines = [(day, (place(other, day) - place(home, day)) / toward_slot)
             for day in (step / 200 for step in range(days * 200))]
    return [(day, now.imag > 0) for (_, was), (day, now) in itertools.pairwise(lines)
            if now.real > 0 and (was.imag > 0) != (now.imag > 0)]


def days_of_notes(piece, days):
    """Watches the planets 40 times a day, and lists the days on which any sounds a note."""
    def is_in_glare(body, day):
        sun, seen = -place(home, day), place(body, day) - place(home, day)
        return abs(cmath.phase(seen / sun)) < math.radians(15)

    # The glare spares a note that's crossed three times, so this watches beyond both ends.
    has_glare = piece.get("has_glare", False)
    margin = 400 * 40 if has_glare else 0
    planets = dict(piece["system"]["planets"])
    home = planets.pop(piece["system"]["home_hue"])
    found = []
    for other in planets.values():
        was, crossed = None, []
        for step in range(-margin, round(days * 40) + margin):
            slot = cmath.phase(place(other, step / 40) - place(home, step / 40)) / math.tau * 120
            if was is not None:
                slot = was + (slot - was + 60) % 120 - 60
                passed = math.floor(max(was, slot))
                if passed > min(was, slot) and piece["ring"]["pitches"][passed % 120] is not None:
                    crossed.append(((step - (slot - passed) / (slot - was)) / 40, passed))
            was = slot
        times = collections.Counter(mark for _, mark in crossed)
        found += [day for day, mark in crossed if 0 <= day <= days
                  and not (has_glare and times[mark] == 1 and is_in_glare(other, day))]
    return sorted(found)


def days_in_rounds(piece, days):
    """Lists the days of music on which a note sounds. Any passage has to be from day 0."""
    if "passage" not in piece:
        return days_of_notes(piece, days)
    length = piece["passage"]["to"]
    once = [day for day in days_of_notes(piece, length + 1) if day <= length]
    return [day + count * length for count in range(math.ceil(days / length)) for day in once]
