#!/usr/bin/env python3
"""Composes the largest piece on the built page, with its real workers, and on screens of several sizes."""
import sys

sys.dont_write_bytecode = True
from support.composing import REPORT, VERDICT, compose_from, expect_every_control_in_reach, settled
from support.pieces import LARGEST
from support.runner import run_tests
from support.studio import FOLDER


def test_the_largest_piece_is_composed_while_the_page_thinks(studio):
    compose_from(studio, "two-bells")
    for _ in range(4):
        studio.click("Add a metronome")
    for first in "CDB":
        studio.click(f"Add a board under {first} to F")
    studio.click("Rhythm")
    voices = ["Wood block", "Clap", "Low bell", "Middle bell", "High bell", "Top bell"]
    for letter, voice, start, asked in zip("ABCDEF", voices, [4, 1, 1, 6, 1, 3], [1, 3, 4, 5, 6, 8]):
        studio.use(f"Voice of {letter}", voice.lower().replace("wood ", "").replace(" ", "_"))
        studio.use(f"Start {letter} on beat {start}")
        studio.use(f"{voice} on beat {asked}")
    studio.use("Title", "W" * 31)
    assert settled(studio, VERDICT) == "The par is 9."

    studio.use("Par to find", "10")
    studio.click("Find a start")
    assert settled(studio, REPORT) == "No start has par 10. The highest is 9."
    studio.click("Play")
    assert studio.run("location.pathname + location.search") == FOLDER + LARGEST


def test_every_control_can_be_pressed_while_the_stack_and_the_verdict_stay_in_sight(studio):
    compose_from(studio, LARGEST)
    for _ in range(2):
        settled(studio, VERDICT)
        for size in [(360, 640), (390, 800), (667, 375), (800, 390), (800, 600), (820, 1180), (992, 576), (1280, 720)]:
            expect_every_control_in_reach(studio, size)

        # Now the most boards are on offer, and a voice is at fault.
        for _ in range(studio.run("document.querySelectorAll('.laid button').length")):
            studio.click("Remove Cherry")
        studio.use("Middle bell on beat 1")


if __name__ == "__main__":
    run_tests()
