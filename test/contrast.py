#!/usr/bin/env python3
"""Reads pictures of the built page in a high-contrast theme, which replaces most of its colors."""
import random
import sys

sys.dont_write_bytecode = True
from support.composing import compose_from
from support.pieces import LARGEST
from support.runner import run_tests
from support.studio import element

# For each of these elements in a picture, the share of it that stands out from the page's background.
FILLS = """(pixels, selector) => {
  const background = getComputedStyle(document.body).backgroundColor.match(/\\d+/g).slice(0, 3);
  return Object.fromEntries([...document.querySelectorAll(selector)].map(it => {
    const data = pixels(it.getBoundingClientRect());
    let filled = 0;
    for (let at = 0; at < data.length; at += 4) filled += background.some((level, i) => Math.abs(level - data[at + i]) > 128);
    return [(it.closest(".cell")?.control ?? it).ariaLabel ?? it.textContent, filled / (data.length / 4)];
  }));
}"""


def in_each_theme(test):
    def run(studio):
        for scheme in ["dark", "light"]:
            print(f"  in a {scheme} theme", flush=True)
            test(studio, scheme)

    return run


def fills(studio, selector):
    studio.run("document.getAnimations().filter(it => it instanceof CSSTransition).forEach(it => it.finish())")
    return studio.read_picture(FILLS, selector)


def looking_marked(studio, selector):
    """A marked one is mostly filled and any other mostly empty, with nothing in between."""
    found = fills(studio, selector)
    assert found and all(share < 0.35 or share > 0.65 for share in found.values()), found
    return [label for label, share in found.items() if share > 0.5]


def compose_backbeat(studio, scheme):
    compose_from(studio, "backbeat")
    studio.set_touch_screen(1280, 800)
    studio.force_colors(scheme)


@in_each_theme
def test_backbeats_marks_show_and_the_focus_is_not_one(studio, scheme):
    marks = [f"Start {letter} on beat {beat}" for letter, beat in zip("ABCD", [2, 6, 7, 1])]
    marks += ["Drum on beat 1", "Drum on beat 5", "Clap on beat 3", "Clap on beat 7"]
    compose_backbeat(studio, scheme)
    assert looking_marked(studio, ".cell input") == marks

    studio.run(element("#note-drum-0") + ".focus()")
    for key in ["ArrowRight", " "]:
        studio.press(key)
    assert "Drum on beat 2" in looking_marked(studio, ".cell input")
    studio.press(" ")
    assert looking_marked(studio, ".cell input") == marks
    assert studio.run("document.querySelector(':focus-visible').ariaLabel") == "Drum on beat 2"


def expect_to_look_as_they_are(studio, selector):
    on = studio.run(f"""[...document.querySelectorAll('{selector}')]
        .filter(it => it.checked || it.ariaPressed === "true" || it.ariaCurrent)
        .map(it => it.ariaLabel ?? it.textContent)""")
    assert on and (seen := looking_marked(studio, selector)) == on, f"{seen} look marked, but {on} are"


# The controls are found by their kind, so this also covers any that the page gains.
@in_each_theme
def test_whatever_is_on_looks_marked_and_nothing_else_does(studio, scheme):
    switches = "[type=checkbox], [type=radio], [aria-pressed]"
    studio.open("backbeat")
    studio.set_touch_screen(1280, 800)
    studio.force_colors(scheme)
    studio.click("Hold on beat 1")
    expect_to_look_as_they_are(studio, switches)
    studio.click("Program")
    expect_to_look_as_they_are(studio, ".pieces a")

    # The mouse and the focus are left on the last that was pressed, and a beat is being heard.
    rng = random.Random(1)
    compose_from(studio, LARGEST)
    studio.set_touch_screen(1280, 800)
    studio.force_colors(scheme)
    for part in ["start", "request"] * 4:
        studio.click(f"Hear the {part}")
        for cell in rng.sample(range(96), 6):
            studio.click_on(f"document.querySelectorAll('.cell input')[{cell}]")
        studio.press(rng.choice(["ArrowLeft", "ArrowRight"]))
        studio.wait(rng.randrange(1000))
        expect_to_look_as_they_are(studio, switches)


@in_each_theme
def test_each_cell_shows_its_number_and_whether_its_beat_is_being_heard(studio, scheme):
    compose_backbeat(studio, scheme)
    found = fills(studio, ".cell span")
    assert len(found) == 48 and all(0.05 < share < 0.95 for share in found.values()), found

    silent = fills(studio, ".cell input")
    studio.click("Hear the start")
    studio.wait(370)
    changed = [label for label, share in fills(studio, ".cell input").items() if abs(share - silent[label]) > 0.03]
    assert changed == [f"Start {letter} on beat 2" for letter in "ABCD"], changed


if __name__ == "__main__":
    run_tests()
