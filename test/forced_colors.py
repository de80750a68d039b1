#!/usr/bin/env -S python3 -B
"""With forced colors, the card's solid stars are just those that she earned."""
from chromium import open_tab

# A star is solid if its middle isn't the color of its corner.
SOLID_STARS = """(async picture => {
  const bytes = Uint8Array.from(atob(picture), letter => letter.charCodeAt(0));
  const bitmap = await createImageBitmap(new Blob([bytes]));
  const pen = new OffscreenCanvas(bitmap.width, bitmap.height).getContext("2d");
  pen.drawImage(bitmap, 0, 0);
  const red = (x, y) => pen.getImageData(x, y, 1, 1).data[0];
  return [...document.querySelectorAll(".stars span")].map(star => {
    const { x, y, width, height } = star.getBoundingClientRect();
    return Math.abs(red(x + width / 2, y + height / 2) - red(x, y)) > 128;
  });
})"""

with open_tab() as tab:
    tab.resize(1280, 800)
    tab.visit()
    for wraps, expected in [
        ("Arms Knees Arms Waist Arms Knees", [True, False, False]),
        ("Arms Arms Arms Arms Waist", [True, True, False]),
        ("Waist Arms Arms Arms Arms Waist", [True, True, True]),
    ]:
        tab.perform(wraps, -50)
        for theme in ["dark", "light"]:
            tab.call("Emulation.setEmulatedMedia", features=[
                {"name": "forced-colors", "value": "active"},
                {"name": "prefers-color-scheme", "value": theme},
            ])
            tab.wait_for(".stars")
            picture = tab.call("Page.captureScreenshot")["data"]
            solid = tab.run(f"{SOLID_STARS}({picture!r})")
            assert solid == expected, f"{wraps}, in a {theme} theme: the solid stars are {solid}"
