"""What the page played and showed, as studio.js recorded it.

Nothing is taken from the page's code: a tick is heard when its bell's pitch starts in the sound, and
is shown when its lamp lights. The bells are called Low, Middle, High and Top.
"""

PITCHES = {"Low": 349.23, "Middle": 440.0, "High": 523.25, "Top": 698.46}
BEAT_MS, BAR_MS, FLASH_MS = 250, 2000, 225

# A bell's pitch rises to a strength of 0.11, and is halfway there at the moment that it's struck.
# An overtone, or the click of another bell, doesn't get near the top.
RISING, STRUCK = 0.055, 0.09

# It has died down to this after about two beats.
FAINT = 0.03

# A sound may be this far from its picture, which is under a frame.
TOLERANCE_MS = 8

# A sound that's stopped fades for this long, so as not to click.
FADE_MS = 60


class Recording:
    def __init__(self, studio, pitches=PITCHES.values()):
        taken = studio.finish(list(pitches))
        self.frames, self.moments = taken["frames"], taken["moments"]
        assert self.moments, "the page never started its sound"

    def heard(self, start, end):
        """Each tick between two times, as (time, voice)."""
        ticks = []
        for i, voice in enumerate(PITCHES):
            was_loud, rose_at = False, self.moments[0]["ms"]
            for moment in self.moments:
                strength = moment["strengths"][i]
                if strength < RISING:
                    was_loud, rose_at = False, moment["ms"]
                elif strength >= STRUCK and not was_loud:
                    was_loud = True
                    ticks.append((rose_at, voice))
        return sorted(tick for tick in ticks if start - TOLERANCE_MS <= tick[0] < end)

    def shown(self, start, end):
        """The same for the lamps. A lamp fades steadily, so its first frame says when it lit."""
        ticks = []
        for before, frame in zip(self.frames, self.frames[1:]):
            for voice, light in frame["lamps"].items():
                lit_at = frame["ms"] - (1 - light) * FLASH_MS
                if before["lamps"][voice] < light and start <= lit_at < end:
                    ticks.append((round(lit_at), voice.removesuffix(" bell")))
        return sorted(ticks)

    def beat_at(self, time):
        """The beat, counted from 1, that the dial's hand was on. It's none between beats."""
        frame = next(frame for frame in self.frames if frame["ms"] >= time + TOLERANCE_MS)
        in_bar = frame["hand"] / 360 * BAR_MS - (frame["ms"] - time)
        beat = round(in_bar / BEAT_MS)
        return beat % 8 + 1 if abs(in_bar - beat * BEAT_MS) <= TOLERANCE_MS else None

    def expect_beats(self, start, end, expected):
        """These bells are heard, in order, each with the hand on this beat. So is nothing else."""
        heard = [(voice, self.beat_at(time)) for time, voice in self.heard(start, end)]
        assert heard == expected, f"heard {heard}, and not {expected}"

    def expect_ticks(self, start, end, expected):
        """The same, and each is heard just as its own lamp lights."""
        self.expect_beats(start, end, expected)
        heard, shown = (sorted(ticks(start, end), key=lambda it: it[::-1]) for ticks in (self.heard, self.shown))
        assert len(heard) == len(shown) and all(
            a[1] == b[1] and abs(a[0] - b[0]) <= TOLERANCE_MS for a, b in zip(heard, shown)
        ), f"heard {heard}, but showed {shown}"

    def entries(self, voice, start, end):
        """Each time that a bell comes in, even faintly, as it would partway through a tick."""
        i = list(PITCHES).index(voice)
        return [
            moment["ms"]
            for before, moment in zip(self.moments, self.moments[1:])
            if before["strengths"][i] < FAINT <= moment["strengths"][i] and start <= moment["ms"] < end
        ]

    def peak(self, start, end):
        return max(moment["peak"] for moment in self.moments if start <= moment["ms"] < end)

    def expect_silence(self, start, end):
        assert self.peak(start, end) < 0.0005, f"a sound of {self.peak(start, end):.4f} went on"

    def expect_fade(self, start):
        """The sound dies away from this time, and isn't stopped dead either then or later."""
        before = self.peak(start - 10, start)
        assert self.peak(start + 4, start + 10) > 0.2 * before, "it stopped with a click"
        assert self.peak(start + 35, start + 50) < 0.03 * before, "it didn't fade"
