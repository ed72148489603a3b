#!/usr/bin/env python3
"""Looks at the built page as Chromium draws it."""
import random
import sys

sys.dont_write_bytecode = True
from support.pieces import LARGEST, link_to
from support.runner import run_tests

PHONES = [(360, 640), (390, 800), (800, 390)]

# These have every groove, and every stack of boards that an encore can have. The last has the
# longest title.
ENCORES = [1, 2, 4, 5, 6, 9, 10, 11, 17, 20, 33, 52, 77, 2**63 - 2]

# These are the largest, the longest request in one voice, and the narrowest stack of four storeys.
COMPOSED = [
    LARGEST,
    link_to("🥁" * 30, ["middle"] * 6, [2, 4, 5, 6, 7, 8], "AF AE AD AB", [1, 2, 3, 4, 5, 6]),
    link_to("", ["low", "middle", "high", "top", "block"], [1, 3, 4, 5, 6], "AE AD AC AB"),
]

# Lists whatever a player couldn't see or press, going by what's on top at each point.
FAULTS = """(() => {
  const faults = [];
  const all = selector => [...document.querySelectorAll(selector)];
  const box = it => it.getBoundingClientRect();
  const name = it => it.ariaLabel ?? it.textContent;
  const holds = (a, b) => b.left >= a.left - 0.5 && b.right <= a.right + 0.5 && b.top >= a.top - 0.5 && b.bottom <= a.bottom + 0.5;
  const isOnTop = (it, x, y) => it.contains(document.elementFromPoint(x, y));
  const steps = [0.2, 0.35, 0.5, 0.65, 0.8];

  const page = document.documentElement;
  if (page.scrollHeight > innerHeight || page.scrollWidth > innerWidth) faults.push("the page scrolls");

  for (const it of all("h2, .request li, .stage, .dial, .beat, .prompter > *, .tally, .buttons button")) {
    const { x, y, width, height } = box(it);
    if (!width || !holds(new DOMRect(0, 0, innerWidth, innerHeight), box(it))) faults.push(`${name(it)} is out of sight`);
    else if (!steps.every(i => steps.every(j => isOnTop(it, x + i * width, y + j * height)))) faults.push(`${name(it)} is covered`);
  }

  for (const [outer, inner] of [[".prompter", ":scope > *"], [".stage", ".wood, .case, .instrument, .tag"]]) {
    for (const it of all(outer)[0].querySelectorAll(inner)) {
      if (!holds(box(all(outer)[0]), box(it))) faults.push(`${name(it)} spills out of ${outer}`);
    }
  }

  for (const it of all(".prompter p, .buttons button")) {
    if (it.scrollWidth > it.clientWidth || it.scrollHeight > it.clientHeight + 1) faults.push(`${name(it)} is cut off`);
  }

  // The browser looks a pixel to the right and down from a point, so these stop short of the edge.
  for (const it of all(".handle, .beat, .tempo button")) {
    const { x, y, width, height } = box(it);
    const offsets = [-11, -6, 0, 6, 11];
    const isFree = offsets.every(i => offsets.every(j =>
      (it.matches(".beat") && i && j) || isOnTop(it, x + width / 2 + i, y + height / 2 + j)));
    if (Math.min(width, height) < 24 || !isFree) faults.push(`${name(it)} is too small to press`);
  }

  return faults;
})()"""

# Lists each pendulum that's lost against what's behind it in this picture, and each instrument that
# runs into its halo.
BLURS = """pixels => {
  const onScreen = (it, point) => DOMPoint.fromPoint(point).matrixTransform(it.getScreenCTM());
  const light = point => {
    const [r, g, b] = [...pixels(point)].map(it => (it / 255) ** 2.2);
    return 0.2126 * r + 0.7152 * g + 0.0722 * b + 0.05;
  };

  const blurs = [];
  for (const metronome of document.querySelectorAll(".metronome")) {
    const [arm, halo] = [".arm", ".halo"].map(it => metronome.querySelector(it));
    for (const y of [-52, -64, -76, -88, -98, -134, -142]) {
      const at = x => light(onScreen(arm, { x, y }));
      const standsOut = side => [2, 2.5, 3, 4].some(x => Math.max(at(0) / at(side * x), at(side * x) / at(0)) >= 3);
      if (!standsOut(-1) || !standsOut(1)) blurs.push(`the rod of ${metronome.textContent} at ${y}`);
    }

    const { x, y, width } = halo.getBoundingClientRect();
    const isClear = [...metronome.querySelectorAll(".instrument")].every(part => [...Array(40).keys()].every(i => {
      const point = onScreen(part, part.getPointAtLength((part.getTotalLength() * i) / 40));
      return Math.hypot(point.x - x - width / 2, point.y - y - width / 2) < width / 2 - 5 * halo.getScreenCTM().a;
    }));
    if (!isClear) blurs.push(`the instrument of ${metronome.textContent}`);
  }

  return blurs;
}"""


def ask_for_hint(studio):
    """Returns false at a dead end. The solver runs in a worker, which takes real time."""
    studio.click("Hint")
    studio.run("""(async () => {
        while (!document.querySelector(".hinted, .stuck")) await new Promise(done => setTimeout(done, 2));
    })()""")
    return studio.has(".hinted")


def expect_all_in_sight(studio, sizes, when):
    for size in sizes:
        studio.set_touch_screen(*size)
        assert not (faults := studio.run(FAULTS)), f"in {when}, at {size}: {faults}"


def test_all_is_in_sight_in_every_piece_whatever_the_prompter_says(studio):
    studio.open("two-bells")
    studio.click("Program")
    pieces = studio.run("[...document.querySelectorAll('.pieces a')].map(link => link.search.split('=')[1])")
    assert len(pieces) == 16
    rng, dead_ends = random.Random(1), 0
    for piece in pieces + [f"encore-{number}" for number in ENCORES] + COMPOSED:
        # Nor may more room put anything out of sight.
        width, height = rng.choice(PHONES)
        larger = [(width + rng.randrange(most), height + rng.randrange(most)) for most in (100, 300, 700)]
        studio.open(piece)
        studio.click("Turn on sound")
        studio.click("Mute")
        expect_all_in_sight(studio, PHONES + larger, f"{piece} as it starts")
        if studio.has(".outline"):
            studio.click("Hear the request")
            expect_all_in_sight(studio, PHONES[:1], f"{piece} while the request is heard")
            studio.click("Mute")

        for _ in range(8):
            studio.click(f"Beat {rng.randint(1, 8)}")
            studio.click("Shove oak right")
            if studio.has(".award"):
                break
            if not ask_for_hint(studio):
                dead_ends += 1
                expect_all_in_sight(studio, PHONES, f"{piece} at a dead end")
                studio.click("Undo")
                break

        is_first = True
        while not studio.has(".award") and ask_for_hint(studio):
            expect_all_in_sight(studio, PHONES if is_first else [], f"{piece} with a hint")
            studio.click(studio.run("document.querySelector('.hinted').ariaLabel"))
            is_first = False

        assert studio.has(".prompter a"), f"{piece} wasn't won"
        studio.wait(500)
        studio.run("document.querySelector('.award').getAnimations().forEach(it => it.finish())")
        expect_all_in_sight(studio, PHONES + larger, f"{piece} once it's won")

    assert dead_ends > 10


def test_the_largest_stages_fit_where_one_layout_gives_way_to_another(studio):
    sizes = [(360, 767), (360, 768), (360, 896), (641, 640), (672, 640), (768, 768), (768, 896), (768, 992), (800, 576)]
    for piece in ["staircase", "boom-bap", LARGEST]:
        studio.open(piece)
        expect_all_in_sight(studio, sizes, piece)


# These have every voice. Each tick is looked at as it's struck, and again as its lamp fades.
def test_a_pendulum_and_what_it_strikes_stay_clear_through_a_tick(studio):
    for piece, beats in [("upstairs", [5]), ("tutti", [5, 3, 7, 4, 6, 1]), ("habanera", [6])]:
        studio.open(piece)
        studio.set_touch_screen(1280, 800)
        studio.click("Turn on sound")
        studio.click("Mute")
        for beat in beats:
            studio.click(f"Beat {beat}")
            for pause in [0, 80]:
                studio.click(f"Hold on beat {beat}")
                studio.wait(pause)
                blurs = studio.read_picture(BLURS)
                assert not blurs, f"in {piece}, {pause} ms after beat {beat}: {blurs}"


if __name__ == "__main__":
    run_tests()
