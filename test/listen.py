#!/usr/bin/env python3
"""Listens to the built page, and checks that the ticks heard match the positions shown.

The tests in site/src stop at a fake speaker. Here nothing is taken from the page's code: a tick is
heard when its bell's pitch starts in the sound, and is shown when its lamp lights.
"""
import itertools
import sys

sys.dont_write_bytecode = True
from support.runner import run_tests
from support.studio import link_to

PITCHES = {"Low bell": 349.23, "Middle bell": 440.0, "High bell": 523.25, "Top bell": 698.46}
BEAT_MS, BAR_MS, FLASH_MS = 250, 2000, 225

# A bell's pitch rises to a strength of 0.11, and is halfway there at the moment that it's struck.
# An overtone, or the click of another bell, doesn't get near the top.
RISING, STRUCK = 0.055, 0.09

# It has died down to this after about two beats.
FAINT = 0.03

# A sound may be this far from its picture, which is under a frame.
TOLERANCE_MS = 8

# A sound that's stopped fades for this long, so as not to click.
FADE_MS = 60


class Recording:
    def __init__(self, studio, pitches=PITCHES.values()):
        taken = studio.finish(list(pitches))
        self.frames, self.moments = taken["frames"], taken["moments"]
        assert self.moments, "the page never started its sound"

    def heard(self, start, end):
        """Each tick between two times, as (time, voice)."""
        ticks = []
        for i, voice in enumerate(PITCHES):
            was_loud, rose_at = False, self.moments[0]["ms"]
            for moment in self.moments:
                strength = moment["strengths"][i]
                if strength < RISING:
                    was_loud, rose_at = False, moment["ms"]
                elif strength >= STRUCK and not was_loud:
                    was_loud = True
                    ticks.append((rose_at, voice))
        return sorted(tick for tick in ticks if start - TOLERANCE_MS <= tick[0] < end)

    def shown(self, start, end):
        """The same for the lamps. A lamp fades steadily, so its first frame says when it lit."""
        ticks = []
        for before, frame in zip(self.frames, self.frames[1:]):
            for voice, light in frame["lamps"].items():
                lit_at = frame["ms"] - (1 - light) * FLASH_MS
                if before["lamps"][voice] < light and start <= lit_at < end:
                    ticks.append((round(lit_at), voice))
        return sorted(ticks)

    def beat_at(self, time):
        """The beat, counted from 1, that the dial's hand was on. It's none between beats."""
        frame = next(frame for frame in self.frames if frame["ms"] >= time + TOLERANCE_MS)
        in_bar = frame["hand"] / 360 * BAR_MS - (frame["ms"] - time)
        beat = round(in_bar / BEAT_MS)
        return beat % 8 + 1 if abs(in_bar - beat * BEAT_MS) <= TOLERANCE_MS else None

    def expect_beats(self, start, end, expected):
        """These bells are heard, in order, each with the hand on this beat. So is nothing else."""
        heard = [(voice.split()[0], self.beat_at(time)) for time, voice in self.heard(start, end)]
        assert heard == expected, f"heard {heard}, and not {expected}"

    def expect_ticks(self, start, end, expected):
        """The same, and each is heard just as its own lamp lights."""
        self.expect_beats(start, end, expected)
        heard, shown = (sorted(ticks(start, end), key=lambda it: it[::-1]) for ticks in (self.heard, self.shown))
        assert len(heard) == len(shown) and all(
            a[1] == b[1] and abs(a[0] - b[0]) <= TOLERANCE_MS for a, b in zip(heard, shown)
        ), f"heard {heard}, but showed {shown}"

    def entries(self, voice, start, end):
        """Each time that a bell comes in, even faintly, as it would partway through a tick."""
        i = list(PITCHES).index(voice)
        return [
            moment["ms"]
            for before, moment in zip(self.moments, self.moments[1:])
            if before["strengths"][i] < FAINT <= moment["strengths"][i] and start <= moment["ms"] < end
        ]

    def peak(self, start, end):
        return max(moment["peak"] for moment in self.moments if start <= moment["ms"] < end)

    def expect_silence(self, start, end):
        assert self.peak(start, end) < 0.0005, f"a sound of {self.peak(start, end):.4f} went on"

    def expect_fade(self, start):
        """The sound dies away from this time, and isn't stopped dead either then or later."""
        before = self.peak(start - 10, start)
        assert self.peak(start + 4, start + 10) > 0.2 * before, "it stopped with a click"
        assert self.peak(start + 35, start + 50) < 0.03 * before, "it didn't fade"


# The bells of "clock-tower", as it starts.
TOWER = [("Middle", 1), ("Top", 2), ("Low", 6), ("High", 7)]


def test_ticks_stay_on_their_beats_bar_after_bar(studio):
    # The longer delay is that of wireless headphones.
    for latency_ms in (0, 200):
        studio.open("clock-tower", latency_ms)
        studio.wait(900)
        start = studio.click("Turn on sound")
        end = studio.wait(5 * BAR_MS + latency_ms)
        studio.wait(100)
        Recording(studio).expect_ticks(start, end, (TOWER[2:] + TOWER[:2]) * 5)


def test_each_move_replaces_the_pattern_that_was_sounding(studio):
    studio.open("clock-tower")
    studio.click("Beat 7")
    studio.wait(600)
    shoved = studio.click("Shove oak left")
    studio.wait(480 + 2 * BAR_MS - 100)
    undone = studio.click("Undo")
    studio.wait(480 + BAR_MS - 100)
    studio.click("Shove cherry left")
    studio.wait(100)
    restarted = studio.click("Start over")
    end = studio.wait(BAR_MS - 100)
    studio.wait(50)
    recording = Recording(studio)
    recording.expect_ticks(shoved, undone, [("High", 8), ("Middle", 2), ("Top", 3), ("Low", 5)] * 2)
    recording.expect_ticks(undone, restarted, TOWER[3:] + TOWER[:3])
    recording.expect_ticks(restarted, end, TOWER)
    assert studio.run("studio.loopCount()") == 4, "earlier loops were left running"


def test_a_tick_on_the_beat_that_a_loop_starts_from_is_lit_as_it_is_heard(studio):
    latency_ms = 200
    for labels, rolling_ms, expected in [
        (["Beat 5", "Shove oak right"], 480, [("Low", 5), ("High", 6), ("Middle", 2), ("Top", 3)]),
        (["Beat 7", "Shove oak left", "Undo"], 480, TOWER[3:] + TOWER[:3]),
        (["Beat 7", "Shove oak left", "Start over"], 0, TOWER),
    ]:
        studio.open("clock-tower", latency_ms)
        for label in labels:
            start = studio.click(label)
        end = studio.wait(rolling_ms + latency_ms + BAR_MS - 100)
        studio.wait(50)
        Recording(studio).expect_ticks(start, end, expected)


def test_muting_holding_or_hiding_stops_the_ticks_until_it_is_undone(studio):
    for stop, go_on in [
        (lambda: studio.click("Mute"), lambda: studio.click("Turn on sound")),
        (lambda: studio.click("Hold on beat 4"), lambda: studio.click("Hold on beat 4")),
        (lambda: studio.set_hidden(True), lambda: studio.set_hidden(False)),
    ]:
        studio.open("clock-tower")
        studio.click("Beat 4")
        studio.wait(400)
        stopped = stop()
        studio.wait(2 * BAR_MS)
        resumed = go_on()
        end = studio.wait(BAR_MS)
        studio.wait(50)
        recording = Recording(studio)
        assert recording.peak(stopped - 50, stopped) > 0.02
        recording.expect_fade(stopped)
        recording.expect_silence(stopped + FADE_MS, resumed)
        recording.expect_ticks(resumed, end, TOWER[2:] + TOWER[:2])


def test_a_held_beat_sounds_once_when_it_is_chosen(studio):
    studio.open("clock-tower")

    # Muting the rumble of a board mustn't silence later sounds.
    for label in ["Shove oak left", "Mute", "Start over", "Turn on sound", "Beat 3"]:
        studio.click(label)
    start = studio.click("Hold on beat 3")
    studio.wait(300)
    chosen = studio.click("Beat 7")
    end = studio.wait(2 * BAR_MS)
    heard = Recording(studio).heard(start, end)
    assert [voice for _, voice in heard] == ["High bell"], f"heard {heard}"
    assert abs(heard[0][0] - chosen) <= TOLERANCE_MS, f"heard {heard}, for a press at {chosen}"


def test_muting_or_hiding_cuts_off_a_chord_or_a_held_bell(studio):
    for labels in (["Beat 3", "Shove oak right"], ["Beat 4", "Hold on beat 4"]):
        for stop in (lambda: studio.click("Mute"), lambda: studio.set_hidden(True)):
            studio.open("two-bells")
            for label in labels:
                studio.click(label)
            studio.wait(700)
            stopped = stop()
            end = studio.wait(BAR_MS)
            recording = Recording(studio)
            assert recording.peak(stopped - 50, stopped) > 0.01
            recording.expect_fade(stopped)
            recording.expect_silence(stopped + FADE_MS, end)


def test_the_request_is_heard_alone_on_its_own_beats(studio):
    studio.open("clock-tower")
    studio.click("Turn on sound")
    studio.wait(900)
    start = studio.click("Hear the request")
    end = studio.wait(2 * BAR_MS - 100)
    studio.wait(50)
    Recording(studio).expect_beats(start, end, [("Top", 1), ("Middle", 3), ("High", 5), ("Low", 7)] * 2)


def test_the_drum_the_clap_and_the_wood_block_are_each_heard_on_their_own_beats(studio):
    studio.open("encore-77")
    studio.click("Hear the request")
    studio.wait(2 * BAR_MS - 100)
    recording = Recording(studio, pitches=[75, 880])

    # Each has died away before the next beat. A drum then hums, a block rings, and a clap does neither.
    heard, moments = [], recording.moments
    for i, moment in enumerate(moments[1:], 1):
        if moment["peak"] > 0.05 > recording.peak(moment["ms"] - 100, moment["ms"]):
            hum, ring = moments[i + 50]["strengths"][0], moments[i + 10]["strengths"][1]
            voice = "Drum" if hum > 0.05 else "Wood block" if ring > 0.05 else "Clap"
            heard.append((voice, recording.beat_at(moment["ms"])))
    assert heard == [("Drum", 1), ("Wood block", 4), ("Clap", 5), ("Drum", 7)] * 2, f"heard {heard}"


def test_if_sound_is_refused_the_hand_goes_on_and_the_next_press_tries_again(studio):
    studio.open("clock-tower")
    studio.run("studio.refusesSound = true")
    studio.click("Turn on sound")
    studio.wait(1000)
    studio.run("studio.refusesSound = false")
    allowed = studio.click("Beat 3")
    end = studio.wait(BAR_MS - 100)
    studio.wait(50)
    recording = Recording(studio)
    hand = next(frame["hand"] for frame in recording.frames if frame["ms"] == allowed)
    assert 170 < hand <= 180, f"after half a bar, the hand was at {hand} degrees"
    recording.expect_ticks(allowed, end, TOWER)


def test_a_held_beat_that_was_refused_its_sound_is_not_heard_on_a_later_one(studio):
    studio.open("clock-tower")
    studio.run("studio.refusesSound = true")
    studio.click("Hold on beat 1")
    studio.run("studio.refusesSound = false")
    allowed = studio.click("Beat 7")
    end = studio.wait(BAR_MS)
    heard = Recording(studio).heard(allowed, end)
    assert [voice for _, voice in heard] == ["High bell"], f"heard {heard}"


def test_nothing_that_was_refused_is_heard_later(studio):
    # These make a tick, a rumble and a chord, and each ends with the pendulums held.
    for labels, pause in itertools.product(
        [
            ["Beat 2", "Hold on beat 2"],
            ["Hold on beat 1", "Shove oak left"],
            ["Beat 3", "Shove oak right", "Beat 1", "Hold on beat 1"],
        ],
        [[], ["Mute", "Turn on sound"]],
    ):
        studio.open("two-bells")
        studio.run("studio.refusesSound = true")
        for label in labels + pause:
            studio.click(label)
            studio.wait(550)
        studio.run("studio.refusesSound = false")
        allowed = studio.click("Beat 8")
        end = studio.wait(BAR_MS)
        Recording(studio).expect_silence(allowed, end)


def test_six_drums_together_do_not_clip_in_a_loop_or_on_a_held_beat(studio):
    studio.open(link_to("", ["drum"] * 6, [3] * 6, "AF", [2] * 6))
    looping = studio.click("Beat 3")
    studio.wait(BAR_MS + 200)
    held = studio.click("Hold on beat 3")
    end = studio.wait(500)
    recording = Recording(studio)
    peaks = [recording.peak(looping, held), recording.peak(held, end)]
    assert all(0.8 < peak < 1 for peak in peaks), peaks


def test_a_draft_is_heard_alone_and_the_piece_is_silent_meanwhile(studio):
    studio.open("two-bells")
    studio.click("Beat 3")
    studio.click("Shove oak right")
    studio.wait(800)
    studio.click("Program")
    opened = studio.click("Compose")
    studio.wait(BAR_MS)
    asked = studio.click("Hear the start")
    end = studio.wait(BAR_MS)
    recording = Recording(studio)
    recording.expect_silence(opened + FADE_MS, asked)
    (low_at, low), (high_at, high) = recording.heard(asked, end)
    assert (low, high) == ("Low bell", "High bell") and abs(high_at - low_at - 2 * BEAT_MS) <= TOLERANCE_MS


if __name__ == "__main__":
    run_tests()
