"""Opens a draft, and waits for what Compose says about it."""
import json

VERDICT, REPORT, TITLE = ".verdict", ".finder [role=status]", ".title input"


def element(selector):
    return f"document.querySelector({json.dumps(selector)})"


def fill(studio, selector, value):
    studio.run(f"""(field => {{
        field.value = {json.dumps(value)};
        for (const name of ["input", "change"]) field.dispatchEvent(new Event(name, {{ bubbles: true }}));
    }})({element(selector)})""")
    studio.wait(1)


def tick(studio, label):
    studio.run(element(f'[aria-label="{label}"]') + ".click()")
    studio.wait(1)


def settled(studio, selector):
    """What a line says once the page has stopped thinking, which takes real time."""
    return studio.run(f"""(async () => {{
        while ({element(selector)}.textContent.endsWith("…")) await new Promise(done => setTimeout(done, 5));
        return {element(selector)}.textContent;
    }})()""")


def compose_from(studio, piece):
    studio.open(piece)
    studio.click("Program")
    studio.click("Compose")
