#!/usr/bin/env -S python3 -B
"""With large text, all of the card can be reached, and the sliders are wide enough to use."""
from chromium import open_tab

# Each line that this returns is something wrong with the card, as the page has opened it.
CARD_FAULTS = """(() => {
  const all = selector => [...document.querySelectorAll(selector)];
  const box = element => element.getBoundingClientRect();
  const [[card], [list], [stage], [line]] = [".review", ".tricks", ".stage", ".announcer span"].map(all);
  const screen = new DOMRect(0, 0, visualViewport.width, visualViewport.height);
  const isInside = (a, b) =>
    a.left > b.left - 1 && a.top > b.top - 1 && a.right < b.right + 1 && a.bottom < b.bottom + 1;
  const overlap = (a, b) => a.left < b.right && b.left < a.right && a.top < b.bottom && b.top < a.bottom;
  const isWhole = element => {
    const { left, right, top, bottom } = box(element);
    const [x, y] = [(left + right) / 2, (top + bottom) / 2];
    return isInside(box(element), box(card)) && element.scrollWidth <= element.clientWidth + 1
      && [[left + 2, y], [right - 2, y], [x, top + 2], [x, bottom - 2]]
        .every(point => element.contains(document.elementFromPoint(...point)));
  };

  const faults = [];
  const expect = (isRight, fault) => isRight || faults.push(fault);
  for (const part of all(".review :is(h2, .stars, .summary, .more, .showpiece, button)")) {
    expect(isWhole(part), `"${part.textContent}" isn't whole`);
  }

  // His figure is 45 to 125 cm from the left, and begins 926 cm down.
  const { x, y, width } = box(stage);
  const scale = width / 1200;
  const figure = new DOMRect(x + 45 * scale, y + 926 * scale, 80 * scale, 150 * scale);
  expect(!overlap(box(card), figure) && !overlap(box(card), box(line)), "the announcer is covered");
  expect(isInside(box(line), box(stage)) && isInside(box(line), screen), "his line is cut off");
  const tricks = all(".tricks li");
  expect(isWhole(tricks[0]), "no whole row of tricks shows");
  expect(tricks.every(isWhole) != (all(".more").length == 1), "it's wrong about scrolling");
  for (const trick of tricks) {
    list.scrollTop += box(trick).top - box(list).top;
    expect(isWhole(trick), `"${trick.textContent}" can't be scrolled to`);
  }

  list.scrollTop = 0;
  return faults;
})()"""


def slider_faults(tab):
    boxes = tab.run("""[...document.querySelectorAll("input")]
      .map(slider => [slider.id, slider.getBoundingClientRect().toJSON()])""")
    screen = tab.run("visualViewport.width")
    return [
        f"{name} runs from {box['left']:.0f} to {box['right']:.0f}"
        for name, box in boxes
        if box["width"] < 100 or box["left"] < 0 or box["right"] > screen
    ]


def faults_of_the_review_and_replay(tab):
    faults = tab.run(CARD_FAULTS) + slider_faults(tab)
    tab.press("r")
    tab.wait_for("#moment")
    return faults + slider_faults(tab)


with open_tab(font_size=24) as tab:
    tab.call("Emulation.setTouchEmulationEnabled", enabled=True)
    tab.visit()
    for size in [(360, 740), (390, 800)]:
        tab.resize(*size)
        tab.run("scrollTo(0, 0)")
        tab.perform("Waist Arms Arms Arms Arms Waist", -50)
        assert tab.texts(".review li, .review button") == [
            "Twirl", "Quadruple cartwheel", "Twirl", "The Windmill", "Try again", "Replay", "Next act",
        ]
        faults = faults_of_the_review_and_replay(tab)
        assert not faults, f"at {size}: {faults}"

# These are the emptiest card, the one with the most tricks, a win, and the most showpieces when she
# stops high and when she doesn't.
ROUTINES = [
    ("", 0),
    ("Hitch Slipknot " * 12, 0),
    ("Waist Arms Arms Arms Arms Waist", -50),
    ("Waist Slipknot Waist Hitch Slipknot Knees", 20),
    ("Knees Hitch Knees Waist Hitch Slipknot Knees Waist Slipknot Waist Waist Waist Waist", 40),
]
SCREENS = [(320, 640), (360, 740), (412, 915), (480, 800), (768, 1024), (1280, 800)]
NO_ANIMATIONS = {"name": "prefers-reduced-motion", "value": "reduce"}

for font_size in [16, 20, 24]:
    with open_tab(font_size) as tab:
        tab.call("Emulation.setTouchEmulationEnabled", enabled=True)
        tab.call("Emulation.setEmulatedMedia", features=[NO_ANIMATIONS])
        tab.visit()
        for wraps, pull in ROUTINES:
            tab.perform(wraps, pull)
            tab.press("r")
            for size in SCREENS:
                tab.resize(*size)
                tab.run("document.querySelector('.stage').scrollIntoView()")
                tab.press("r")
                tab.wait_for(".review")
                faults = faults_of_the_review_and_replay(tab)
                assert not faults, f"with a font of {font_size}, at {size}, for {wraps}: {faults}"
