#!/usr/bin/env python3
"""Composes on the built page, with its real workers and at the largest size."""
import itertools
import json
import random
import sys

sys.dont_write_bytecode = True
from support.composing import REPORT, TITLE, VERDICT, compose_from, settled
from support.pieces import LARGEST, link_to
from support.runner import run_tests
from support.studio import CTRL, FOLDER, META, SHIFT, element

LINK = ".uncopied input"

# Lists each control that can't be scrolled into sight and pressed, and whatever should stay in sight but doesn't.
FAULTS = """(() => {
  const faults = [];
  const isOnTop = it => {
    const { x, y, width, height } = it.getBoundingClientRect();
    return Math.min(width, height) >= 24 && it.contains(document.elementFromPoint(x + width / 2, y + height / 2));
  };

  for (const it of document.querySelectorAll("main :is(button, input, select):enabled")) {
    it.scrollIntoView({ block: "nearest" });
    const lost = [it, ...document.querySelectorAll(".sketch, .verdict")].find(part => !isOnTop(part));
    if (lost) faults.push(`${lost.ariaLabel ?? lost.textContent}, at ${it.ariaLabel ?? it.textContent}`);
  }

  for (const it of document.querySelectorAll("html, .form, .desk")) {
    if (it.scrollWidth > it.clientWidth) faults.push(`${it.className} is too wide`);
  }

  return faults;
})()"""


def test_the_largest_piece_is_composed_while_the_page_thinks(studio):
    compose_from(studio, "two-bells")
    for _ in range(4):
        studio.click("Add a metronome")
    for first in "CDB":
        studio.click(f"Add a board under {first} to F")
    studio.click("Rhythm")
    voices = ["Wood block", "Clap", "Low bell", "Middle bell", "High bell", "Top bell"]
    for letter, voice, start, asked in zip("ABCDEF", voices, [4, 1, 1, 6, 1, 3], [1, 3, 4, 5, 6, 8]):
        studio.use(f"Voice of {letter}", voice.lower().replace("wood ", "").replace(" ", "_"))
        studio.use(f"Start {letter} on beat {start}")
        studio.use(f"{voice} on beat {asked}")
    studio.use("Title", "W" * 31)
    assert settled(studio, VERDICT) == "The par is 9."

    studio.use("Par to find", "10")
    studio.click("Find a start")
    assert settled(studio, REPORT) == "No start has par 10. The highest is 9."
    studio.click("Play")
    assert studio.run("location.pathname + location.search") == FOLDER + LARGEST


def selected(studio):
    return studio.run("(it => it.value.slice(it.selectionStart, it.selectionEnd))(document.activeElement)")


def has_focus(studio, selector):
    return studio.run(f"document.activeElement.matches({json.dumps(selector)})")


def ask_for_link(studio):
    """Returns the query of the link that's selected once the browser has refused to copy it."""
    studio.run("void (navigator.clipboard.writeText = () => Promise.reject(new DOMException('No', 'NotAllowedError')))")
    studio.run("void (document.execCommand = () => false)")
    settled(studio, VERDICT)
    studio.click_on(element(".judgment button"))
    studio.wait(50)
    assert has_focus(studio, LINK)
    return selected(studio).removeprefix(studio.run("location.origin") + FOLDER)


def test_the_link_leaves_the_keyboard_alone_when_an_edit_is_taken_back(studio):
    compose_from(studio, "upstairs")
    ask_for_link(studio)
    studio.click_on(element(TITLE))
    studio.press("End")
    studio.type("x")
    studio.press("Backspace")
    studio.type(" two")
    assert studio.run(f"{element(TITLE)}.value") == "Upstairs two" and has_focus(studio, TITLE)

    assert ask_for_link(studio) == link_to("Upstairs two", ["low", "middle", "high"], [8, 5, 1], "AC BC")
    studio.click_on(element('[aria-label="Start A on beat 8"]'))
    for key in ["ArrowLeft", "ArrowRight", "ArrowLeft"]:
        studio.press(key)
    assert has_focus(studio, '[aria-label="Start A on beat 7"]:checked')


# Each way to edit a draft of Backbeat, and the way to take it back.
EDITS = [
    (["Title", "Another"], ["Title", "Backbeat"]),
    (["Voice of A", "block"], ["Voice of A", "drum"]),
    (["Start B on beat 3"], ["Start B on beat 6"]),
    (["Drum on beat 2"], ["Drum on beat 2"]),
    (["Add a metronome"], ["Remove E"]),
    (["Remove Cherry"], ["Add a board under C and D"]),
    (["Unison"], ["Rhythm"]),
]


def test_however_edits_are_made_and_taken_back_only_copy_link_gives_the_link_the_focus(studio):
    compose_from(studio, "backbeat")
    studio.run(f"window.taken = 0, addEventListener('focusin', event => taken += event.target.matches('{LINK}'))")
    rng, link = random.Random(1), ask_for_link(studio)
    for asked, first in enumerate(EDITS * 3, 1):
        edits = [first] + rng.sample([it for it in EDITS if it != first], rng.randrange(3))
        for step in [made for made, _ in edits] + [back for _, back in reversed(edits)]:
            studio.use(*step)
            assert studio.run("taken") == asked, step
        assert ask_for_link(studio) == link, "the edits weren't all taken back"

    # Nor does a new draft that's the same as the last.
    for label in ["Program", "Compose"]:
        studio.use(label)
    assert studio.run("taken") == asked + 1


def test_a_refusal_that_comes_late_does_not_interrupt_typing(studio):
    compose_from(studio, "upstairs")
    settled(studio, VERDICT)
    studio.run("void (navigator.clipboard.writeText = () => new Promise((_, reject) => window.refuse = reject))")
    studio.run("void (document.execCommand = () => false)")
    studio.click_on(element(".judgment button"))
    studio.click_on(element(TITLE))
    studio.run("refuse(new DOMException('No', 'NotAllowedError'))")
    studio.wait(50)
    assert studio.has(LINK) and has_focus(studio, TITLE)


def test_a_link_that_the_browser_will_not_copy_is_shown_and_selected(studio):
    for clipboard in ["undefined", "{ writeText: () => Promise.reject(new DOMException('No', 'NotAllowedError')) }"]:
        compose_from(studio, LARGEST)
        studio.run(f"void Object.defineProperty(navigator, 'clipboard', {{ value: {clipboard} }})")
        studio.run("void (document.execCommand = () => false)")
        settled(studio, VERDICT)
        studio.click("Copy link")
        studio.wait(50)
        assert selected(studio) == studio.run("location.origin") + FOLDER + LARGEST, selected(studio)
        studio.set_touch_screen(360, 640)
        assert not (faults := studio.run(FAULTS)), faults
        studio.use("Title", "Another")
        assert not studio.has(".uncopied")


def test_every_control_can_be_pressed_while_the_stack_and_the_verdict_stay_in_sight(studio):
    compose_from(studio, LARGEST)
    for _ in range(2):
        settled(studio, VERDICT)
        for size in [(360, 640), (390, 800), (667, 375), (800, 390), (800, 600), (820, 1180), (992, 576), (1280, 720)]:
            studio.set_touch_screen(*size)
            assert not (faults := studio.run(FAULTS)), f"at {size}: {faults}"

        # Now the most boards are on offer, and a voice is at fault.
        for _ in range(studio.run("document.querySelectorAll('.laid button').length")):
            studio.click("Remove Cherry")
        studio.use("Middle bell on beat 1")


def this_tab(studio):
    return studio.run("[location.href, history.length, document.body.innerText, document.querySelector('input')?.value]")


# The links are counted off the page, so this also covers any that the Program gains.
def test_whichever_link_is_opened_elsewhere_this_tab_stays_as_it_was(studio):
    studio.open("upstairs")
    studio.run("localStorage.clear()")
    compose_from(studio, "upstairs")
    settled(studio, VERDICT)
    studio.click("Play")
    for has_draft in [False, True]:
        if has_draft:
            studio.click("Compose")
            studio.click("Add a metronome")
            settled(studio, VERDICT)
        studio.click("Program")
        studio.wait(1)
        before = this_tab(studio)
        count = studio.run("document.querySelectorAll('dialog a').length")
        assert count == 18, count
        links = [f"document.querySelectorAll('dialog a')[{i}]" for i in range(count)]

        # What a key means depends on the system, so these clicks are stopped before the browser acts on them.
        for link, key in itertools.product(links, ["ctrlKey", "shiftKey", "metaKey", "altKey"]):
            studio.run(f"""{{
                addEventListener("click", event => event.preventDefault(), {{ once: true }});
                {link}.dispatchEvent(new MouseEvent("click", {{ bubbles: true, cancelable: true, {key}: true }}));
            }}""")
            studio.wait(1)
            assert this_tab(studio) == before, (link, key)

    # These are real, and are on Backbeat, the encore and one of Your pieces.
    new_tab = META if sys.platform == "darwin" else CTRL
    for link, way in itertools.product([links[6], *links[-2:]], ["new tab", "new window", "middle", "enter"]):
        if way == "enter":
            studio.run(f"{link}.focus()")
            studio.press("Enter", new_tab)
        else:
            keys = {"new tab": new_tab, "new window": SHIFT, "middle": 0}[way]
            studio.click_on(link, "middle" if way == "middle" else "left", keys)
        studio.close_tab_at(studio.run(f"{link}.href"))
        assert this_tab(studio) == before, (link, way)


if __name__ == "__main__":
    run_tests()
