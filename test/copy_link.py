#!/usr/bin/env python3
"""Refuses the built page its clipboard, and watches the link that it shows instead, and the focus."""
import random
import sys

sys.dont_write_bytecode = True
from support.composing import TITLE, VERDICT, compose_from, expect_every_control_in_reach, settled
from support.pieces import LARGEST, link_to
from support.runner import run_tests
from support.studio import FOLDER, element

LINK = ".uncopied input"


def selected(studio):
    return studio.run("(it => it.value.slice(it.selectionStart, it.selectionEnd))(document.activeElement)")


def has_focus(studio, selector):
    return studio.run(f"document.activeElement === {element(selector)}")


def ask_for_link(studio):
    """Returns the query of the link that's selected once the browser has refused to copy it."""
    studio.run("void (navigator.clipboard.writeText = () => Promise.reject(new DOMException('No', 'NotAllowedError')))")
    studio.run("void (document.execCommand = () => false)")
    settled(studio, VERDICT)
    studio.click_on(element(".judgment button"))
    studio.wait(50)
    assert has_focus(studio, LINK)
    return selected(studio).removeprefix(studio.run("location.origin") + FOLDER)


def test_the_link_leaves_the_keyboard_alone_when_an_edit_is_taken_back(studio):
    compose_from(studio, "upstairs")
    ask_for_link(studio)
    studio.click_on(element(TITLE))
    studio.press("End")
    studio.type("x")
    studio.press("Backspace")
    studio.type(" two")
    assert studio.run(f"{element(TITLE)}.value") == "Upstairs two" and has_focus(studio, TITLE)

    assert ask_for_link(studio) == link_to("Upstairs two", ["low", "middle", "high"], [8, 5, 1], "AC BC")
    studio.click_on(element('[aria-label="Start A on beat 8"]'))
    for key in ["ArrowLeft", "ArrowRight", "ArrowLeft"]:
        studio.press(key)
    assert has_focus(studio, '[aria-label="Start A on beat 7"]:checked')


# Each way to edit a draft of Backbeat, and the way to take it back.
EDITS = [
    (["Title", "Another"], ["Title", "Backbeat"]),
    (["Voice of A", "block"], ["Voice of A", "drum"]),
    (["Start B on beat 3"], ["Start B on beat 6"]),
    (["Drum on beat 2"], ["Drum on beat 2"]),
    (["Add a metronome"], ["Remove E"]),
    (["Remove Cherry"], ["Add a board under C and D"]),
    (["Unison"], ["Rhythm"]),
]


def test_however_edits_are_made_and_taken_back_only_copy_link_gives_the_link_the_focus(studio):
    compose_from(studio, "backbeat")
    studio.run(f"window.taken = 0, addEventListener('focusin', event => taken += event.target.matches('{LINK}'))")
    rng, link = random.Random(1), ask_for_link(studio)
    for asked, first in enumerate(EDITS * 3, 1):
        edits = [first] + rng.sample([it for it in EDITS if it != first], rng.randrange(3))
        for step in [made for made, _ in edits] + [back for _, back in reversed(edits)]:
            studio.use(*step)
            assert studio.run("taken") == asked, step
        assert ask_for_link(studio) == link, "the edits weren't all taken back"

    # Nor does a new draft that's the same as the last.
    for label in ["Program", "Compose"]:
        studio.use(label)
    assert studio.run("taken") == asked + 1


def test_a_refusal_that_comes_late_does_not_interrupt_typing(studio):
    compose_from(studio, "upstairs")
    settled(studio, VERDICT)
    studio.run("void (navigator.clipboard.writeText = () => new Promise((_, reject) => window.refuse = reject))")
    studio.run("void (document.execCommand = () => false)")
    studio.click_on(element(".judgment button"))
    studio.click_on(element(TITLE))
    studio.run("refuse(new DOMException('No', 'NotAllowedError'))")
    studio.wait(50)
    assert studio.has(LINK) and has_focus(studio, TITLE)


def test_a_link_that_the_browser_will_not_copy_is_shown_and_selected(studio):
    for clipboard in ["undefined", "{ writeText: () => Promise.reject(new DOMException('No', 'NotAllowedError')) }"]:
        compose_from(studio, LARGEST)
        studio.run(f"void Object.defineProperty(navigator, 'clipboard', {{ value: {clipboard} }})")
        studio.run("void (document.execCommand = () => false)")
        settled(studio, VERDICT)
        studio.click("Copy link")
        studio.wait(50)
        assert selected(studio) == studio.run("location.origin") + FOLDER + LARGEST, selected(studio)
        expect_every_control_in_reach(studio, (360, 640))
        studio.use("Title", "Another")
        assert not studio.has(".uncopied")


if __name__ == "__main__":
    run_tests()
