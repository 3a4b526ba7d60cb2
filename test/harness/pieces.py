"""The pieces that the scripts play, and the speeds at which they can."""
import base64, json

HUES = ["iris", "amber", "tide", "ember", "moss", "rose"]

# These are days a second.
SPEEDS = {"½×": 6, "1×": 12, "2×": 24, "8×": 96, "32×": 384}


def planet(hue, radius, degrees, instrument="bell", is_muted=False):
    orbit = {"radius": radius, "phase": degrees * 1_000_000}
    return {"hue": hue, "name": hue, "orbit": orbit, "instrument": instrument, "is_muted": is_muted}


def busiest(degrees):
    """No planets cross more slots in a day than these, which all start at `degrees`."""
    return [planet(hue, radius, degrees) for hue, radius in zip(HUES, [30, 35, 41, 48, 56, 65])]


def link_to(planets, notes, passage=None, has_glare=False):
    """The first planet is home, and `notes` is by slot."""
    piece = {
        "system": {"planets": [[it["hue"], it] for it in planets], "home_hue": planets[0]["hue"]},
        "ring": {"pitches": [notes.get(slot) for slot in range(120)]},
        "scale": "dusk",
    }
    if passage:
        piece["passage"] = {"from": passage[0], "to": passage[1]}
    if has_glare:
        piece["has_glare"] = True
    return base64.urlsafe_b64encode(json.dumps(piece).encode()).decode().rstrip("=")


# These are the planets and the notes of the ready-made One loop.
TIDE, EMBER = planet("tide", 100, 0), planet("ember", 152, 42)
PHRASE = {28: 0, 29: 1, 30: 2, 31: 3, 32: 5}
ONE_LOOP = link_to([TIDE, EMBER], PHRASE)

FULL_RING = {slot: 3 for slot in range(120)}
MIXED_RING = {slot: slot % 10 for slot in range(120)}
