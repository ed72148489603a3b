"""Opens a draft, and waits for what Compose says about it."""
from .studio import element

VERDICT, REPORT, TITLE = ".verdict", ".finder [role=status]", ".title input"


def settled(studio, selector):
    """What a line says once the page has stopped thinking, which takes real time."""
    return studio.run(f"""(async () => {{
        while ({element(selector)}.textContent.endsWith("…")) await new Promise(done => setTimeout(done, 5));
        return {element(selector)}.textContent;
    }})()""")


def compose_from(studio, piece):
    studio.open(piece)
    studio.click("Program")
    studio.click("Compose")
