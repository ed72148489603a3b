#!/usr/bin/env python3
"""Holds the built page up while it starts a loop, and listens to what comes of it."""
import itertools
import random
import sys

sys.dont_write_bytecode = True
from support.recording import BAR_MS, Recording
from support.runner import run_tests


def let_go_of_two_bells(studio, hold_ups, bars=1):
    """Requires every tick to be on its beat, and all to be there once the page is running again."""
    studio.open("two-bells")
    studio.click("Beat 2")
    studio.click("Hold on beat 2")
    let_go = studio.wait(1000)
    running = studio.click_held_up("Hold on beat 2", hold_ups)
    end = running + bars * BAR_MS
    studio.wait(bars * BAR_MS + 50)
    recording = Recording(studio)
    beats = {"Low": 2, "High": 4}
    for voice, beat in beats.items():
        for time in recording.entries(voice, let_go, end):
            assert recording.beat_at(time) == beat, f"the {voice} bell was off its beat, for {hold_ups}"

    lit = [voice for _, voice in recording.shown(running, end)]
    assert sorted(lit) == sorted([*beats] * bars), f"{lit} lit, for {hold_ups}"
    recording.expect_ticks(running, end, [(voice, beats[voice]) for voice in lit])
    assert studio.run("studio.loopCount()") == 2, f"a loop was left running, for {hold_ups}"


def test_a_bell_is_not_left_late_by_a_page_that_was_held_up_as_it_started_a_voice(studio):
    for voice, ms in itertools.product([1, 2], [200, 2500]):
        call = f"AudioBufferSourceNode.start {voice}"
        let_go_of_two_bells(studio, {call: ms}, bars=5)
        assert call in studio.run("studio.calls"), "the page wasn't held up"


# The calls are whichever the page makes, so this needs no change if it books its ticks another way.
def test_ticks_are_on_their_beats_wherever_and_however_long_the_page_is_held_up(studio):
    let_go_of_two_bells(studio, {})
    calls, rng = studio.run("studio.calls"), random.Random(1)
    lengths = [40, 200, 720, 2500]

    # It's held up before each call, then on both sides of each, and then again and again.
    for call in calls:
        let_go_of_two_bells(studio, {call: rng.choice(lengths)})
    for pair in zip(calls, calls[1:]):
        let_go_of_two_bells(studio, {call: rng.choice(lengths[1:]) for call in pair})
    for _ in range(8):
        later_calls = [f"{call.split()[0]} {rng.randint(1, 6)}" for call in rng.sample(calls, 6)]
        let_go_of_two_bells(studio, {call: rng.choice(lengths) for call in later_calls})


if __name__ == "__main__":
    run_tests()
