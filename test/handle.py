#!/usr/bin/env python3
"""Handles the built page in ways that the tests in site/src can't."""
import json
import sys

sys.dont_write_bytecode = True
from studio import Studio


def text_of(studio, selector):
    return studio.run(f"document.querySelector({json.dumps(selector)})?.textContent")


def middle_of(studio, selector):
    box = studio.run(f"document.querySelector({json.dumps(selector)}).getBoundingClientRect().toJSON()")
    return box["x"] + box["width"] / 2, box["y"] + box["height"] / 2


# A page isn't told that the button has come up if a context menu or another window was in front.
def a_drag_that_is_never_let_go_does_not_make_the_next_click_a_shove(studio):
    studio.open("backbeat")
    x, y = middle_of(studio, ".oak .wood")
    studio.mouse("Pressed", x, y, "left", 1)
    studio.mouse("Moved", x + 60, y, "left", 1)
    studio.mouse("Moved", x + 61, y)
    studio.mouse("Pressed", x + 61, y, "left", 1)
    studio.mouse("Released", x + 61, y, "left")
    assert text_of(studio, ".tally b") == "0 shoves"


# A browser's stack is far shallower than that of a native test.
def an_attempt_can_be_of_any_length(studio):
    studio.open("two-bells")
    studio.click("Turn on sound")
    studio.click("Mute")
    studio.run("""(async () => {
        for (let i = 0; i < 10000; i++) {
          const handle = document.getElementById(i % 2 ? "shove-0-left" : "shove-0-right");
          handle.dispatchEvent(new MouseEvent("click", { bubbles: true }));
          await Promise.resolve();
        }
    })()""")
    studio.click("Undo")
    assert text_of(studio, ".tally b") == "9,999 shoves"
    assert text_of(studio, ".prompter p") == "Shoving oak right on beat 1 hurried A and B."


with Studio() as studio:
    for test in [
        a_drag_that_is_never_let_go_does_not_make_the_next_click_a_shove,
        an_attempt_can_be_of_any_length,
    ]:
        print(test.__name__.replace("_", " "), flush=True)
        test(studio)
