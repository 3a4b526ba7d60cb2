#!/usr/bin/env python3
"""Takes pictures of the built page with forced colors, as a high-contrast theme sets them.

The browser then drops backgrounds and shadows, which the page tests can't ask for.
"""
from harness.chromium import open_page

# `boxes` finds some controls, and `paint` counts the pixels of each that stand out from the page.
LOOKING = """
window.boxes = selector => [...document.querySelectorAll(selector)].map(control => {
  const { x, y, width, height } = control.getBoundingClientRect();
  const name = control.ariaLabel ?? (control.labels[0] ?? control).textContent;
  return { name, x, y, width, height };
});
window.paint = async (png, boxes) => {
  const bytes = Uint8Array.from(atob(png), letter => letter.charCodeAt(0));
  const picture = await createImageBitmap(new Blob([bytes]));
  const pen = new OffscreenCanvas(picture.width, picture.height).getContext("2d");
  pen.drawImage(picture, 0, 0);
  const page = pen.getImageData(0, 0, 1, 1).data[1];
  return Object.fromEntries(boxes.map(({ name, x, y, width, height }) => {
    const { data } = pen.getImageData(x, y, width, height);
    return [name, data.filter((green, i) => i % 4 == 1 && Math.abs(green - page) > 100).length];
  }));
};
"""

PISCES = ["F5 at 354°", "D5 at 0°", "C5 at 6°", "A4 at 9°", "G4 at 15°", "D4 at 24°", "G4 at 27°"]
RESTS = [f"Rest at {degrees}°" for degrees in [357, 3, 12, 18, 21]]


def look(page, selector, margin=0):
    """Returns how much paint each control has, by its name, within `margin` pixels of its box."""
    page.run("""
        await new Promise(requestAnimationFrame);
        for (const animation of document.getAnimations()) animation.finish();""")
    png = page.call("Page.captureScreenshot")["data"]
    return page.run(f"""
        return paint("{png}", boxes(`{selector}`).map(box => ({{
          ...box, x: box.x - {margin}, y: box.y - {margin},
          width: box.width + {2 * margin}, height: box.height + {2 * margin} }})));""")


def press_key(page, key, code):
    for kind in ["keyDown", "keyUp"]:
        page.call("Input.dispatchKeyEvent", type=kind, key=key, windowsVirtualKeyCode=code)


def marked_cells(page):
    return {name for name, paint in look(page, ".cells input", margin=-4).items() if paint > 8}


def check_grid(page):
    page.run('await press("^Notes"); await until(() => document.querySelector(".cells input"));')
    cells = look(page, ".cells input")
    assert len(cells) == 12 * 11 and min(cells.values()) > 30, "the grid's cells can't be seen"
    assert marked_cells(page) == {*PISCES, *RESTS}, f"the grid shows {marked_cells(page)}"

    # From the rest at the foot of a column, Down goes round to its top.
    page.run("""document.querySelector("[aria-label='Rest at 3°']").focus();""")
    press_key(page, "ArrowDown", 40)
    assert marked_cells(page) == {*PISCES, *RESTS, "C6 at 3°"} - {"Rest at 3°"}
    focused = look(page, ".cells input", margin=3)["C6 at 3°"]
    page.run("document.activeElement.blur();")
    assert focused > look(page, ".cells input", margin=3)["C6 at 3°"] + 50, "the focus isn't shown"


def check_every_control(page):
    """On any tab, each control can be seen, and one that's switched on looks different."""
    off = ":is([aria-pressed=false], :is([type=checkbox], [type=radio]):not(:checked))"
    for topic in ["Planets", "Notes", "Passage", "Coming"]:
        page.run(f'await press("^{topic}");')
        controls = look(page, ":is(button, input, select):enabled")
        unseen = [name for name, paint in controls.items() if paint < 10]
        assert not unseen, f"{len(unseen)} controls can't be seen, such as {unseen[0]}"

        # The last one in each part of the page stands for its kind.
        for part in [".controls", "[aria-label=Home]", "[role=tabpanel]"]:
            if page.run(f"""
                    document.querySelector("#chosen")?.removeAttribute("id");
                    const control = [...document.querySelectorAll("{part} {off}")].pop();
                    return control && (control.id = "chosen");"""):
                [(name, before)] = look(page, "#chosen").items()
                page.run('document.querySelector("#chosen").click();')
                assert abs(look(page, "#chosen")[name] - before) > 8, f"{name} looks the same on"


if __name__ == "__main__":
    for scheme in ["light", "dark"]:
        with open_page(LOOKING) as page:
            features = {"forced-colors": "active", "prefers-color-scheme": scheme}
            page.call("Emulation.setEmulatedMedia",
                      features=[{"name": name, "value": value} for name, value in features.items()])
            check_grid(page)
            check_every_control(page)
