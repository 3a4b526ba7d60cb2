"""Measures a sound from its samples."""
import cmath, math

RATE = 32_000

# These are D4, F4, G4, A4 and C5, and then the octave above.
DUSK = [293.66, 349.23, 392.00, 440.00, 523.25, 587.33, 698.46, 783.99, 880.00, 1046.50]


def peak(samples, start=0, end=None):
    return max(map(abs, samples[round(start * RATE):end and round(end * RATE)]))


def level(samples, hertz, start, end):
    """Returns how loud one frequency is, from `start` to `end` seconds."""
    part = samples[round(start * RATE):round(end * RATE)]
    return 4 / len(part) * abs(sum(
        cmath.rect(sample * math.sin(math.pi * i / len(part)) ** 2, math.tau * hertz * i / RATE)
        for i, sample in enumerate(part)))


def is_in_tune(samples, hertz, start):
    """Says whether this is the loudest semitone within an octave."""
    def loudness(semitones):
        return level(samples, hertz * 2 ** (semitones / 12), start, start + 0.06)

    return max(range(-12, 13), key=loudness) == 0
