"""The pieces that the scripts in slow/ measure, by the titles that their rows have."""
from .pieces import HUES, MIXED_RING, busiest, link_to, planet

# No piece has more notes in a day than the first. In the second, reversals come most often.
BUSY = busiest(1)
WIDE = [planet(hue, radius, 1) for hue, radius in zip(HUES, [30, 300, 350, 410, 475, 550])]

# The lowest notes ring the longest. In Crowded, every planet crosses the few notes in ten days.
LINKS = {
    "Busiest": link_to(BUSY, MIXED_RING),
    "Glaring": link_to(BUSY, MIXED_RING, has_glare=True),
    "Lowest": link_to(BUSY, {slot: 0 for slot in range(120)}),
    "Widest": link_to(WIDE, MIXED_RING),
    "Crowded": link_to([planet("iris", 30, 181), *BUSY[1:]], {slot: 0 for slot in range(18)}),
}


def choose(title):
    """Returns a script that opens a ready-made piece. Going by another one gets it saved."""
    if title in LINKS:
        return ""
    labels = ["Pieces", "Empty sky", "Pieces", *title.split(" from ")]
    return "".join(f'await press("^{label}");' for label in labels)


def repeat(days):
    return f"await setPassage(0, {days});" if days else ""
