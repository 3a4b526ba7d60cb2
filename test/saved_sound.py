#!/usr/bin/env python3
"""Has the built page download WAV files, and reads them back as another program would."""
import array, io, math, wave
from harness.chromium import open_page
from harness.pieces import EMBER, FULL_RING, MIXED_RING, TIDE, busiest, link_to, planet
from harness.recorder import HEAD_START, LOOKAHEAD, record
from harness.samples import RATE, is_in_tune, peak


def read_wav(data):
    """Returns the left and right samples."""
    assert int.from_bytes(data[4:8], "little") == len(data) - 8
    with wave.open(io.BytesIO(data)) as file:
        assert (file.getnchannels(), file.getsampwidth(), file.getframerate()) == (2, 2, RATE)
        samples = array.array("h", file.readframes(file.getnframes()))
        assert len(samples) == 2 * file.getnframes()
    return [[sample / 32767 for sample in samples[ear::2]] for ear in range(2)]


def save(steps, link="", setup=""):
    """Runs the steps, which have to download just one file."""
    with open_page(setup, link) as page:
        page.run(steps)
        return read_wav(page.download())


def check_one_loop():
    """Play is never pressed."""
    for ear in save("""
            for (const label of ["^Pieces", "^One loop"]) await press(label);
            await setPassage(-2, 185);
            await save("^Save sound")"""):
        assert 15.58 <= len(ear) / RATE <= 23.59 and peak(ear, len(ear) / RATE - 0.5) < 1e-4
        first = next(i for i, sample in enumerate(ear) if sample != 0) / RATE
        assert abs(first - 0.394) < 0.001, f"the sound began at {first} s"
        assert is_in_tune(ear, 293.66, 0.394) and is_in_tune(ear, 587.33, 6.35)

        # The echo soon adds to even a struck note.
        struck, swelling = (peak(ear, start, start + 0.025) / peak(ear, start + 0.14, start + 0.19)
                            for start in [0.394, 6.199])
        assert struck > 0.8 and swelling < 0.3, f"the notes begin at {struck} and {swelling}"


def difference(samples, others):
    """Returns how loud their difference is, as a share of the first."""
    return math.dist(samples, others[:len(samples)]) / math.hypot(*samples)


def check_like_the_page(speed, days, setup=""):
    """The file has the same samples as the loudspeakers, through the first round."""
    planets = [TIDE, {**EMBER, "instrument": "flute"},
               planet("rose", 60, 50, "harp"), planet("iris", 200, 80, "bass"),
               planet("moss", 300, 90, is_muted=True)]
    notes, seconds = MIXED_RING, days / 12 / speed
    passage, late = (40, 40 + days), 1 + HEAD_START + LOOKAHEAD
    saved = save(f'await press("^{speed}×"); await save("^Save sound")',
                 link_to(planets, notes, passage), setup)
    heard = record(planets, notes, seconds + 2, f'skip(1); await play("{speed}×")', passage)
    for ear, other in zip(saved, heard):
        gap = difference(ear[:round(seconds * RATE)], other[round(late * RATE):])
        assert gap < 0.01, f"at {speed}×, the file is {gap:.1%} off what the page plays"


def check_nothing_clips():
    """The limiter alone may do, so the second time it's made to fail."""
    no_limiter = """window.DynamicsCompressorNode = class extends GainNode {
      constructor(context) { super(context, { gain: 9 }); }
    };"""
    for setup in ["", no_limiter]:
        ears = save('await press("^32×"); await save("^Save sound")',
                    link_to(busiest(0), FULL_RING, (0, 200)), setup)
        assert 0.3 < max(map(peak, ears)) < 0.99
        assert sum(abs(sample) > 0.97 for sample in ears[0]) < 10


def check_cancel_and_failure():
    """Neither downloads anything, or leaves a context behind, and the next save works."""
    ears = save("""
        const offline = OfflineAudioContext.prototype, { startRendering, resume } = offline;
        let context, turns = 0;
        offline.resume = function () {
          context = this;
          if (++turns == 5) press("^Cancel");
          return resume.call(this);
        };
        await save("^Save sound");
        await until(() => context.state == "closed");
        if (turns < 5 || toast()) throw new Error("it wasn't canceled");

        offline.startRendering = () => Promise.reject(new DOMException("no", "NotSupportedError"));
        await press("^Save sound");
        await until(() => toast().includes("The sound file couldn't be made.") && !isSaving());
        offline.startRendering = startRendering;
        document.querySelector(".toasts button").click();
        await until(() => !toast());

        const { Blob } = window;
        window.Blob = class { constructor() { throw new RangeError("out of memory"); } };
        await press("^Save sound");
        await until(() => toast().includes("The sound file couldn't be made.") && !isSaving());
        window.Blob = Blob;
        await press("^2×");
        await save("^Save sound")""", link_to([TIDE, EMBER], FULL_RING, (0, 240)))
    assert len(ears[0]) == (10 + 7) * RATE


if __name__ == "__main__":
    check_one_loop()
    check_like_the_page(2, 72)
    check_like_the_page(32, 400)
    check_like_the_page(8, 96, setup="delete OfflineAudioContext.prototype.suspend;")
    check_nothing_clips()
    check_cancel_and_failure()
