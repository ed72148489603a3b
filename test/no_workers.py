#!/usr/bin/env python3
"""Takes workers away from the browser, so that the built page has to do its own thinking."""
import sys

sys.dont_write_bytecode = True
from support.composing import REPORT, VERDICT, settled
from support.runner import run_tests


def test_a_hint_a_verdict_and_a_start_still_come(studio):
    studio.open("upstairs", has_workers=False)
    assert studio.run("typeof Worker") == "undefined"
    studio.click("Hint")
    assert settled(studio, ".prompter p") == "Shove oak right on beat 6, and it takes 1 more after that."

    studio.click("Program")
    studio.click("Compose")
    assert settled(studio, VERDICT) == "The par is 2."

    studio.use("Par to find", "3")
    studio.click("Find a start")
    assert settled(studio, REPORT) == "Found a start with par 3."
    assert settled(studio, VERDICT) == "The par is 3."


def test_a_link_still_opens(studio):
    studio.open("?c=0302003744500212z", has_workers=False)
    assert studio.text_of("hgroup h2") == "Untitled" and studio.text_of(".tally") == "0 shoves (par 2)"


if __name__ == "__main__":
    run_tests()
