#!/usr/bin/env python3
"""Opens the Program's links in other tabs and windows, which has to leave this tab alone."""
import itertools
import sys

sys.dont_write_bytecode = True
from support.composing import VERDICT, compose_from, settled
from support.runner import run_tests
from support.studio import CTRL, META, SHIFT


def this_tab(studio):
    return studio.run("[location.href, history.length, document.body.innerText, document.querySelector('input')?.value]")


# The links are counted off the page, so this also covers any that the Program gains.
def test_whichever_link_is_opened_elsewhere_this_tab_stays_as_it_was(studio):
    studio.open("upstairs")
    studio.run("localStorage.clear()")
    compose_from(studio, "upstairs")
    settled(studio, VERDICT)
    studio.click("Play")
    for has_draft in [False, True]:
        if has_draft:
            studio.click("Compose")
            studio.click("Add a metronome")
            settled(studio, VERDICT)
        studio.click("Program")
        studio.wait(1)
        before = this_tab(studio)
        count = studio.run("document.querySelectorAll('dialog a').length")
        assert count == 18, count
        links = [f"document.querySelectorAll('dialog a')[{i}]" for i in range(count)]

        # What a key means depends on the system, so these clicks are stopped before the browser acts on them.
        for link, key in itertools.product(links, ["ctrlKey", "shiftKey", "metaKey", "altKey"]):
            studio.run(f"""{{
                addEventListener("click", event => event.preventDefault(), {{ once: true }});
                {link}.dispatchEvent(new MouseEvent("click", {{ bubbles: true, cancelable: true, {key}: true }}));
            }}""")
            studio.wait(1)
            assert this_tab(studio) == before, (link, key)

    # These are real, and are on Backbeat, the encore and one of Your pieces.
    new_tab = META if sys.platform == "darwin" else CTRL
    for link, way in itertools.product([links[6], *links[-2:]], ["new tab", "new window", "middle", "enter"]):
        if way == "enter":
            studio.run(f"{link}.focus()")
            studio.press("Enter", new_tab)
        else:
            keys = {"new tab": new_tab, "new window": SHIFT, "middle": 0}[way]
            studio.click_on(link, "middle" if way == "middle" else "left", keys)
        studio.close_tab_at(studio.run(f"{link}.href"))
        assert this_tab(studio) == before, (link, way)


if __name__ == "__main__":
    run_tests()
