#!/usr/bin/env python3
"""Handles the built page in ways that the tests in site/src can't."""
import itertools
import random
import sys

sys.dont_write_bytecode = True
from support.runner import run_tests
from support.studio import element


def box_of(studio, selector):
    return studio.run(f"{element(selector)}.getBoundingClientRect().toJSON()")


def middle_of(studio, selector):
    box = box_of(studio, selector)
    return box["x"] + box["width"] / 2, box["y"] + box["height"] / 2


# A page isn't told that the button has come up if a context menu or another window was in front.
def test_a_drag_that_is_never_let_go_does_not_make_the_next_click_a_shove(studio):
    studio.open("backbeat")
    x, y = middle_of(studio, ".oak .wood")
    studio.mouse("Pressed", x, y, "left", 1)
    studio.mouse("Moved", x + 60, y, "left", 1)
    studio.mouse("Moved", x + 61, y)
    studio.mouse("Pressed", x + 61, y, "left", 1)
    studio.mouse("Released", x + 61, y, "left")
    assert studio.text_of(".tally b") == "0 shoves"


def test_only_a_drag_with_the_main_button_is_shown_and_only_its_release_shoves(studio):
    studio.open("backbeat")
    middle, y = middle_of(studio, ".oak .wood")
    rng, x, shoves, story = random.Random(1), middle, 0, []

    # The oak board alone can't win this piece, so every shove is taken.
    for _ in range(40):
        button, bit = rng.choice([("left", 1), ("left", 1), ("middle", 4), ("right", 2)])
        stops = [middle + rng.choice([-60, -10, 0, 10, 60]) for _ in range(rng.randrange(3))]
        is_release_heard = rng.random() < 0.6
        story.append((button, [round(stop - x) for stop in stops], is_release_heard))

        pressed_at, is_pulled = x, False
        studio.mouse("Pressed", x, y, button, bit)
        for x in stops:
            studio.mouse("Moved", x, y, button, bit)
            is_pulled = button == "left" and abs(x - pressed_at) >= 16
            assert (studio.text_of(".fate") is not None) == is_pulled, story
        if is_release_heard:
            studio.mouse("Released", x, y, button)
            shoves += is_pulled

        studio.mouse("Moved", x, y + 1)
        studio.wait(550 if is_pulled else 0)
        assert studio.text_of(".tally b").split()[0] == str(shoves), story
        assert studio.text_of(".fate") is None, story

    assert shoves > 0


def test_only_the_main_button_works_an_arrow_and_only_if_its_release_is_heard(studio):
    studio.open("backbeat")
    middle, y = middle_of(studio, "#shove-0-left")
    shoves = 0
    for (button, bit), pull, is_release_heard in itertools.product(
        [("left", 1), ("middle", 4), ("right", 2)], [None, 5, 60], [False, True]
    ):
        x = middle + (pull or 0)
        studio.mouse("Pressed", middle, y, button, bit)
        if pull:
            studio.mouse("Moved", x, y, button, bit)
        if is_release_heard:
            studio.mouse("Released", x, y, button)
            shoves += button == "left"

        studio.mouse("Moved", x, y + 1)
        assert studio.text_of(".tally b").split()[0] == str(shoves), (button, pull, is_release_heard)

    # However many presses have had no click, one that comes with no pointer still counts.
    studio.click("Shove oak left")
    assert studio.text_of(".tally b").split()[0] == str(shoves + 1)


def test_a_tap_that_just_misses_an_arrow_is_still_a_press(studio):
    studio.open("upstairs")
    studio.set_touch_screen(390, 800)
    box = box_of(studio, "#shove-0-left")
    studio.tap(box["x"] + 12, box["bottom"] + 3)
    assert studio.text_of(".tally b") == "1 shove"


# A browser's stack is far shallower than that of a native test.
def test_an_attempt_can_be_of_any_length(studio):
    studio.open("two-bells")
    studio.click("Turn on sound")
    studio.click("Mute")
    studio.run("""(async () => {
        for (let i = 0; i < 10000; i++) {
          const handle = document.getElementById(i % 2 ? "shove-0-left" : "shove-0-right");
          handle.dispatchEvent(new MouseEvent("click", { bubbles: true }));
          await Promise.resolve();
        }
    })()""")
    studio.click("Undo")
    assert studio.text_of(".tally b") == "9,999 shoves"
    assert studio.text_of(".prompter p") == "Shoving oak right on beat 1 hurried A and B."


if __name__ == "__main__":
    run_tests()
