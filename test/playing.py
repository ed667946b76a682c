"""Steps and questions that the scripts share. Places are in the table's own coordinates."""

# In A Plain Darn, these cut off the spare corner, frame the rest, and patch the hole.
SWIPES = [((-4, 2), (-4, 4)), ((-8.5, 0.5), (0.5, 0.5)), ((-3.5, 2.5), (1.5, 2.5))]
SIZE = (1280, 800)
ONE_DARN = "1 of 20 rugs made · £75 earned of £2,538"


def in_window(tab, x, y):
    return tab.run("""(x, y) => {
      const point = new DOMPoint(x, y).matrixTransform(document.querySelector(".frame").getScreenCTM())
      return [point.x, point.y]
    }""", x, y)


def swipe(tab, start, end):
    for event, place in [("mousePressed", start), ("mouseMoved", end), ("mouseReleased", end)]:
        tab.mouse(event, in_window(tab, *place))


def visit(tab, path, ready=".piece"):
    tab.call("Page.navigate", url=tab.address + path, until="Page.loadEventFired")
    tab.wait_for(ready)


def takings(tab):
    tab.click("Remnants")
    tab.wait_for("#takings")
    totals = tab.run("() => document.querySelector('#takings').textContent")
    tab.click("Close")
    return totals


def cuts(tab):
    return tab.run("() => [...document.querySelectorAll('.cuts')].map(it => it.getAttribute('d')).join('')")
