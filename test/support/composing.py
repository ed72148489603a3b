"""Opens a draft, waits for what Compose says about it, and tries to reach its controls."""
from .studio import element

VERDICT, REPORT, TITLE = ".verdict", ".finder [role=status]", ".title input"

# Lists each control that can't be scrolled into sight and pressed, and whatever should stay in sight but doesn't.
FAULTS = """(() => {
  const faults = [];
  const isOnTop = it => {
    const { x, y, width, height } = it.getBoundingClientRect();
    return Math.min(width, height) >= 24 && it.contains(document.elementFromPoint(x + width / 2, y + height / 2));
  };

  for (const it of document.querySelectorAll("main :is(button, input, select):enabled")) {
    it.scrollIntoView({ block: "nearest" });
    const lost = [it, ...document.querySelectorAll(".sketch, .verdict")].find(part => !isOnTop(part));
    if (lost) faults.push(`${lost.ariaLabel ?? lost.textContent}, at ${it.ariaLabel ?? it.textContent}`);
  }

  for (const it of document.querySelectorAll("html, .form, .desk")) {
    if (it.scrollWidth > it.clientWidth) faults.push(`${it.className} is too wide`);
  }

  return faults;
})()"""


def settled(studio, selector):
    """What a line says once the page has stopped thinking, which takes real time."""
    return studio.run(f"""(async () => {{
        while ({element(selector)}.textContent.endsWith("…")) await new Promise(done => setTimeout(done, 5));
        return {element(selector)}.textContent;
    }})()""")


def compose_from(studio, piece):
    studio.open(piece)
    studio.click("Program")
    studio.click("Compose")


def expect_every_control_in_reach(studio, size):
    studio.set_touch_screen(*size)
    assert not (faults := studio.run(FAULTS)), f"at {size}: {faults}"
