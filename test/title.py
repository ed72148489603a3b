#!/usr/bin/env python3
"""Types titles on the built page, with keys, pastes and Chromium's emulation of an input method."""
import random
import sys

sys.dont_write_bytecode = True
from support.composing import TITLE, VERDICT, compose_from, settled
from support.runner import run_tests
from support.studio import element

FAMILY = "👨‍👩‍👧‍👦"


def shown(studio):
    """What the field holds, with a bar for its caret, or one at each end of its selection."""
    return studio.run(f"""(({{ value, selectionStart: from, selectionEnd: to }}) =>
        [value.slice(0, from), ...(from < to ? [value.slice(from, to)] : []), value.slice(to)].join("|")
    )({element(TITLE)})""")


def select(studio, head, selected=""):
    start, end = (len(text.encode("utf-16-le")) // 2 for text in (head, head + selected))
    studio.run(f"(it => (it.focus(), it.setSelectionRange({start}, {end})))({element(TITLE)})")


def begin(studio, head, tail=""):
    compose_from(studio, "upstairs")
    studio.use("Title", head + tail)
    select(studio, head)


def spell_out(studio, spelling):
    for size in range(1, len(spelling) + 1):
        studio.spell(spelling[:size])


def expect_to_be_played_and_shared_as(studio, title):
    settled(studio, VERDICT)
    studio.click("Play")
    studio.wait(1)
    assert (played := studio.text_of("hgroup h2")) == title, played
    studio.open(studio.run("location.search"))
    assert (linked := studio.text_of("hgroup h2")) == title, linked


def test_the_chosen_words_count_against_the_limit_and_their_spelling_does_not(studio):
    for there, spelling, chosen, title in [
        ("我的节拍器小曲", "xian gei zui hao de peng you", "献给最好的朋友", "我的节拍器小曲献给最好的朋友"),
        ("あ" * 27, "とうきょう", "東京", "あ" * 27 + "東京"),
        ("あ" * 29, "とうきょう", "東京", "あ" * 29 + "東"),
    ]:
        begin(studio, there)
        spell_out(studio, spelling)
        studio.insert(chosen)
        assert shown(studio) == title + "|", shown(studio)
        expect_to_be_played_and_shared_as(studio, title)


def test_what_does_not_fit_is_cut_from_what_was_just_typed(studio):
    for enter in [studio.type, studio.insert]:
        for there, typed, expected in [
            ("abcdefghijklmnopqrstuvwxyz1234", "My ", "|abcdefghijklmnopqrstuvwxyz1234"),
            ("abcdefghijklmnopqrstuvwxyz12", "My ", "My|abcdefghijklmnopqrstuvwxyz12"),
        ]:
            begin(studio, "", there)
            enter(typed)
            assert shown(studio) == expected, shown(studio)

    begin(studio, "")
    studio.insert(FAMILY * 31)
    assert shown(studio) == FAMILY * 30 + "|", shown(studio)


# None of these joins onto another, so a title can be modeled as a list of them.
CHARACTERS = ["a", "b", " ", "あ", "東", "u\u0308", "🥁", "🇳🇴", FAMILY]


def test_any_run_of_edits_keeps_what_was_there_and_as_much_of_the_new_as_fits(studio):
    for seed in range(6):
        rng, title = random.Random(seed), ["a"] * 25
        begin(studio, "".join(title))

        # With few to choose from, what's typed often looks like what's beside it.
        characters = ["a"] + rng.sample(CHARACTERS, seed + 1)
        for _ in range(40):
            start = rng.randint(0, len(title))
            end = rng.choice([start, start, min(start + rng.randint(1, 8), len(title))])
            head, tail = title[:start], title[end:]
            select(studio, "".join(head), "".join(title[start:end]))
            typed = rng.choices(characters, k=rng.choice([1, 1, 2, 5, 40]))
            way = rng.choice(["keys", "paste", "chosen", "given up", "left", "backspace"])
            if way == "keys":
                typed = typed[:5]
                for character in typed:
                    studio.insert(character)
            elif way == "paste":
                studio.insert("".join(typed).replace(" ", rng.choice([" ", "\u2028"])))
            elif way == "backspace":
                studio.press("Backspace")
                typed = []
                if start == end and head:
                    # Chromium takes an accent off by itself.
                    head = head[:-1] + ["u"] * (head[-1] == "u\u0308")
            else:
                for spelling in ["x", "xian gei zui hao de peng you " * 2, "".join(typed)]:
                    studio.spell(spelling)
                    assert shown(studio) == "".join(head + [spelling, "|"] + tail), (seed, shown(studio))
                if way == "chosen":
                    typed = rng.choices(characters, k=rng.randint(1, 6))
                    studio.insert("".join(typed))
                elif way == "given up":
                    typed = []
                    studio.spell("")
                else:
                    studio.run(element(TITLE) + ".blur()")
                    studio.wait(1)

            kept = head + typed[: 30 - len(head) - len(tail)]
            title = kept + tail
            assert shown(studio) == "".join(kept + ["|"] + tail), (seed, way, shown(studio))

        expect_to_be_played_and_shared_as(studio, "".join(title))


# On some devices a button doesn't take the focus, so it's pressed with the spelling unfinished.
def test_a_title_that_is_played_in_the_middle_of_spelling_is_within_its_limits(studio):
    begin(studio, "あ" * 26, "end")
    spell_out(studio, "とうきょう")
    expect_to_be_played_and_shared_as(studio, "あ" * 26 + "とend")


if __name__ == "__main__":
    run_tests()
