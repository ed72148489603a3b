#!/usr/bin/env python3
"""Listens to the built page, and checks that the ticks heard match the positions shown.

The tests in site/src stop at a fake speaker, so this is what checks the real one.
"""
import itertools
import sys

sys.dont_write_bytecode = True
from support.pieces import CLOCK_TOWER, link_to
from support.recording import BAR_MS, BEAT_MS, FADE_MS, TOLERANCE_MS, Recording
from support.runner import run_tests


def test_ticks_stay_on_their_beats_bar_after_bar(studio):
    # The longer delay is that of wireless headphones.
    for latency_ms in (0, 200):
        studio.open("clock-tower", latency_ms)
        studio.wait(900)
        start = studio.click("Turn on sound")
        end = studio.wait(5 * BAR_MS + latency_ms)
        studio.wait(100)
        Recording(studio).expect_ticks(start, end, (CLOCK_TOWER[2:] + CLOCK_TOWER[:2]) * 5)


def test_each_move_replaces_the_pattern_that_was_sounding(studio):
    studio.open("clock-tower")
    studio.click("Beat 7")
    studio.wait(600)
    shoved = studio.click("Shove oak left")
    studio.wait(480 + 2 * BAR_MS - 100)
    undone = studio.click("Undo")
    studio.wait(480 + BAR_MS - 100)
    studio.click("Shove cherry left")
    studio.wait(100)
    restarted = studio.click("Start over")
    end = studio.wait(BAR_MS - 100)
    studio.wait(50)
    recording = Recording(studio)
    recording.expect_ticks(shoved, undone, [("High", 8), ("Middle", 2), ("Top", 3), ("Low", 5)] * 2)
    recording.expect_ticks(undone, restarted, CLOCK_TOWER[3:] + CLOCK_TOWER[:3])
    recording.expect_ticks(restarted, end, CLOCK_TOWER)
    assert studio.run("studio.loopCount()") == 4, "earlier loops were left running"


def test_a_tick_on_the_beat_that_a_loop_starts_from_is_lit_as_it_is_heard(studio):
    latency_ms = 200
    for labels, rolling_ms, expected in [
        (["Beat 5", "Shove oak right"], 480, [("Low", 5), ("High", 6), ("Middle", 2), ("Top", 3)]),
        (["Beat 7", "Shove oak left", "Undo"], 480, CLOCK_TOWER[3:] + CLOCK_TOWER[:3]),
        (["Beat 7", "Shove oak left", "Start over"], 0, CLOCK_TOWER),
    ]:
        studio.open("clock-tower", latency_ms)
        for label in labels:
            start = studio.click(label)
        end = studio.wait(rolling_ms + latency_ms + BAR_MS - 100)
        studio.wait(50)
        Recording(studio).expect_ticks(start, end, expected)


def test_muting_holding_or_hiding_stops_the_ticks_until_it_is_undone(studio):
    for stop, go_on in [
        (lambda: studio.click("Mute"), lambda: studio.click("Turn on sound")),
        (lambda: studio.click("Hold on beat 4"), lambda: studio.click("Hold on beat 4")),
        (lambda: studio.set_hidden(True), lambda: studio.set_hidden(False)),
    ]:
        studio.open("clock-tower")
        studio.click("Beat 4")
        studio.wait(400)
        stopped = stop()
        studio.wait(2 * BAR_MS)
        resumed = go_on()
        end = studio.wait(BAR_MS)
        studio.wait(50)
        recording = Recording(studio)
        assert recording.peak(stopped - 50, stopped) > 0.02
        recording.expect_fade(stopped)
        recording.expect_silence(stopped + FADE_MS, resumed)
        recording.expect_ticks(resumed, end, CLOCK_TOWER[2:] + CLOCK_TOWER[:2])


def test_a_held_beat_sounds_once_when_it_is_chosen(studio):
    studio.open("clock-tower")

    # Muting the rumble of a board mustn't silence later sounds.
    for label in ["Shove oak left", "Mute", "Start over", "Turn on sound", "Beat 3"]:
        studio.click(label)
    start = studio.click("Hold on beat 3")
    studio.wait(300)
    chosen = studio.click("Beat 7")
    end = studio.wait(2 * BAR_MS)
    heard = Recording(studio).heard(start, end)
    assert [voice for _, voice in heard] == ["High"], f"heard {heard}"
    assert abs(heard[0][0] - chosen) <= TOLERANCE_MS, f"heard {heard}, for a press at {chosen}"


def test_muting_or_hiding_cuts_off_a_chord_or_a_held_bell(studio):
    for labels in (["Beat 3", "Shove oak right"], ["Beat 4", "Hold on beat 4"]):
        for stop in (lambda: studio.click("Mute"), lambda: studio.set_hidden(True)):
            studio.open("two-bells")
            for label in labels:
                studio.click(label)
            studio.wait(700)
            stopped = stop()
            end = studio.wait(BAR_MS)
            recording = Recording(studio)
            assert recording.peak(stopped - 50, stopped) > 0.01
            recording.expect_fade(stopped)
            recording.expect_silence(stopped + FADE_MS, end)


def test_the_request_is_heard_alone_on_its_own_beats(studio):
    studio.open("clock-tower")
    studio.click("Turn on sound")
    studio.wait(900)
    start = studio.click("Hear the request")
    end = studio.wait(2 * BAR_MS - 100)
    studio.wait(50)
    Recording(studio).expect_beats(start, end, [("Top", 1), ("Middle", 3), ("High", 5), ("Low", 7)] * 2)


def test_the_drum_the_clap_and_the_wood_block_are_each_heard_on_their_own_beats(studio):
    studio.open("encore-77")
    studio.click("Hear the request")
    studio.wait(2 * BAR_MS - 100)
    recording = Recording(studio, pitches=[75, 880])

    # Each has died away before the next beat. A drum then hums, a block rings, and a clap does neither.
    heard, moments = [], recording.moments
    for i, moment in enumerate(moments[1:], 1):
        if moment["peak"] > 0.05 > recording.peak(moment["ms"] - 100, moment["ms"]):
            hum, ring = moments[i + 50]["strengths"][0], moments[i + 10]["strengths"][1]
            voice = "Drum" if hum > 0.05 else "Wood block" if ring > 0.05 else "Clap"
            heard.append((voice, recording.beat_at(moment["ms"])))
    assert heard == [("Drum", 1), ("Wood block", 4), ("Clap", 5), ("Drum", 7)] * 2, f"heard {heard}"


def test_if_sound_is_refused_the_hand_goes_on_and_the_next_press_tries_again(studio):
    studio.open("clock-tower")
    studio.run("studio.refusesSound = true")
    studio.click("Turn on sound")
    studio.wait(1000)
    studio.run("studio.refusesSound = false")
    allowed = studio.click("Beat 3")
    end = studio.wait(BAR_MS - 100)
    studio.wait(50)
    recording = Recording(studio)
    hand = next(frame["hand"] for frame in recording.frames if frame["ms"] == allowed)
    assert 170 < hand <= 180, f"after half a bar, the hand was at {hand} degrees"
    recording.expect_ticks(allowed, end, CLOCK_TOWER)


def test_a_held_beat_that_was_refused_its_sound_is_not_heard_on_a_later_one(studio):
    studio.open("clock-tower")
    studio.run("studio.refusesSound = true")
    studio.click("Hold on beat 1")
    studio.run("studio.refusesSound = false")
    allowed = studio.click("Beat 7")
    end = studio.wait(BAR_MS)
    heard = Recording(studio).heard(allowed, end)
    assert [voice for _, voice in heard] == ["High"], f"heard {heard}"


def test_nothing_that_was_refused_is_heard_later(studio):
    # These make a tick, a rumble and a chord, and each ends with the pendulums held.
    for labels, pause in itertools.product(
        [
            ["Beat 2", "Hold on beat 2"],
            ["Hold on beat 1", "Shove oak left"],
            ["Beat 3", "Shove oak right", "Beat 1", "Hold on beat 1"],
        ],
        [[], ["Mute", "Turn on sound"]],
    ):
        studio.open("two-bells")
        studio.run("studio.refusesSound = true")
        for label in labels + pause:
            studio.click(label)
            studio.wait(550)
        studio.run("studio.refusesSound = false")
        allowed = studio.click("Beat 8")
        end = studio.wait(BAR_MS)
        Recording(studio).expect_silence(allowed, end)


def test_six_drums_together_do_not_clip_in_a_loop_or_on_a_held_beat(studio):
    studio.open(link_to("", ["drum"] * 6, [3] * 6, "AF", [2] * 6))
    looping = studio.click("Beat 3")
    studio.wait(BAR_MS + 200)
    held = studio.click("Hold on beat 3")
    end = studio.wait(500)
    recording = Recording(studio)
    peaks = [recording.peak(looping, held), recording.peak(held, end)]
    assert all(0.8 < peak < 1 for peak in peaks), peaks


def test_a_draft_is_heard_alone_and_the_piece_is_silent_meanwhile(studio):
    studio.open("two-bells")
    studio.click("Beat 3")
    studio.click("Shove oak right")
    studio.wait(800)
    studio.click("Program")
    opened = studio.click("Compose")
    studio.wait(BAR_MS)
    asked = studio.click("Hear the start")
    end = studio.wait(BAR_MS)
    recording = Recording(studio)
    recording.expect_silence(opened + FADE_MS, asked)
    (low_at, low), (high_at, high) = recording.heard(asked, end)
    assert (low, high) == ("Low", "High") and abs(high_at - low_at - 2 * BEAT_MS) <= TOLERANCE_MS


if __name__ == "__main__":
    run_tests()
