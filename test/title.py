#!/usr/bin/env python3
"""Types titles on the built page, with keys, pastes and Chromium's emulation of an input method."""
import sys

sys.dont_write_bytecode = True
from compose import TITLE, VERDICT, compose_from, element, fill, settled
from studio import Studio

FAMILY = "👨‍👩‍👧‍👦"


def shown(studio):
    """What the field holds, with a bar for its caret, or one at each end of its selection."""
    return studio.run(f"""(({{ value, selectionStart: from, selectionEnd: to }}) =>
        [value.slice(0, from), ...(from < to ? [value.slice(from, to)] : []), value.slice(to)].join("|")
    )({element(TITLE)})""")


def select(studio, head, selected=""):
    start, end = (len(text.encode("utf-16-le")) // 2 for text in (head, head + selected))
    studio.run(f"(it => (it.focus(), it.setSelectionRange({start}, {end})))({element(TITLE)})")


def begin(studio, head, tail=""):
    compose_from(studio, "upstairs")
    fill(studio, TITLE, head + tail)
    select(studio, head)


def spell_out(studio, spelling):
    for size in range(1, len(spelling) + 1):
        studio.spell(spelling[:size])


def expect_to_be_played_and_shared_as(studio, title):
    settled(studio, VERDICT)
    studio.click("Play")
    studio.wait(1)
    assert (played := studio.run(element("hgroup h2") + ".textContent")) == title, played
    studio.open(studio.run("location.search"))
    assert (linked := studio.run(element("hgroup h2") + ".textContent")) == title, linked


def the_chosen_words_count_against_the_limit_and_their_spelling_does_not(studio):
    for there, spelling, chosen, title in [
        ("我的节拍器小曲", "xian gei zui hao de peng you", "献给最好的朋友", "我的节拍器小曲献给最好的朋友"),
        ("あ" * 27, "とうきょう", "東京", "あ" * 27 + "東京"),
        ("あ" * 29, "とうきょう", "東京", "あ" * 29 + "東"),
    ]:
        begin(studio, there)
        spell_out(studio, spelling)
        studio.insert(chosen)
        assert shown(studio) == title + "|", shown(studio)
        expect_to_be_played_and_shared_as(studio, title)


def what_does_not_fit_is_cut_from_what_was_just_typed(studio):
    for enter in [studio.type, studio.insert]:
        for there, typed, expected in [
            ("abcdefghijklmnopqrstuvwxyz1234", "My ", "|abcdefghijklmnopqrstuvwxyz1234"),
            ("abcdefghijklmnopqrstuvwxyz12", "My ", "My|abcdefghijklmnopqrstuvwxyz12"),
        ]:
            begin(studio, "", there)
            enter(typed)
            assert shown(studio) == expected, shown(studio)

    begin(studio, "")
    studio.insert(FAMILY * 31)
    assert shown(studio) == FAMILY * 30 + "|", shown(studio)


with Studio() as studio:
    for test in [
        the_chosen_words_count_against_the_limit_and_their_spelling_does_not,
        what_does_not_fit_is_cut_from_what_was_just_typed,
    ]:
        print(test.__name__.replace("_", " "), flush=True)
        test(studio)
