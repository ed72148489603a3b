"""The pieces that several scripts use, and links to composed ones."""

VOICES = ["drum", "clap", "block", "low", "middle", "high", "top"]


def link_to(title, voices, start, boards, request=None):
    """Beats are counted from 1, and boards are as in "AD CD". `request` has a beat for each voice, or is unison."""
    def notes(beats):
        return [16 * VOICES.index(voice) + beat - 1 for voice, beat in zip(voices, beats)]

    spans = [16 * (ord(first) - ord("A")) + ord(last) - ord("A") for first, last in boards.split()]
    asked = sorted(set(notes(request or [])))
    sizes = [len(voices), len(spans), len(asked) + 1 if request else 0]
    return f"?c={bytes(sizes + notes(start) + spans + asked).hex()}{title.encode().hex()}z"


# This is as wide, tall and wordy as a piece can be.
LARGEST = link_to("W" * 30, ["block", "clap", *VOICES[3:]], [4, 1, 1, 6, 1, 3], "AF BF CF DF", [1, 3, 4, 5, 6, 8])

# The bells of "clock-tower" as it starts, each with its beat.
CLOCK_TOWER = [("Middle", 1), ("Top", 2), ("Low", 6), ("High", 7)]
