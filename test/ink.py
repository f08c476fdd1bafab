#!/usr/bin/env python3
"""Measures the ink of tall and deep letters on a cutting sheet, and sees that no cut crosses it.

A page test only sees the font's box, which accents can stick out of.
"""
from chromium import open_site

NAME, ROLE = 1, 2
WORDS = ["Ågjy", "Ễ", "ې", "يٍ", "ڸٍ", "ຢູ່", "g\u0323", "a" + "\u0323" * 8, "A" + "\u030a" * 8]

# Gives each line whose ink passes a cut, or the hole, on the last pass.
CROSSINGS = """(() => {
  const pass = [...document.querySelectorAll(".uncut-pass")].at(-1);
  const pen = document.createElement("canvas").getContext("2d");
  const cuts = [[".name", 105, 620], [".role", 105, 620], [".title", 0, 620], [".tab", 620, 850]];
  return cuts.flatMap(([part, above, below]) => {
    const line = pass.querySelector(`${part} text`), style = getComputedStyle(line);
    if (line.textContent !== pass.querySelector(".name").textContent) throw `${part} has other words`;
    pen.font = `${style.fontWeight} 1000px ${style.fontFamily}`;
    const ink = pen.measureText(line.textContent);
    const y = +line.getAttribute("y"), scale = line.getAttribute("font-size") / 1000;
    const top = y - ink.actualBoundingBoxAscent * scale, bottom = y + ink.actualBoundingBoxDescent * scale;
    return top > above && bottom < below ? [] : [`${part} from ${top | 0} to ${bottom | 0}`];
  });
})()"""


def put_everywhere(browser, word):
    """Names the fair, the first zone, a new role and a new person with one word."""
    browser.click("Zones")
    browser.type("main input", word)
    browser.press(".spot")
    browser.type("#name", word)
    for button in ["Save", "People", "Add people"]:
        browser.click(button)
    browser.type("textarea", f"{word}, {word}")
    for button in ["Add 1 person", "Roles"]:
        browser.click(button)
    browser.press("article:last-of-type .zone-toggle")


def main():
    crossings = []
    for small, large in [(ROLE, NAME), (NAME, ROLE)]:
        with open_site() as browser:
            for button in ["Arrange", "Role on a ribbon"]:
                browser.click(button)
            for part, button in [(small, "Shorter"), (large, "Taller")]:
                browser.press(f"fieldset button:nth-child({part})")
                for _ in range(12):
                    browser.click(button)
            for word in WORDS:
                put_everywhere(browser, word)
                for _ in range(2):
                    for button in ["Arrange", "Swap lines", "Print"]:
                        browser.click(button)
                    crossings += [f"{word!a}: {line}" for line in browser.evaluate(CROSSINGS)]
    assert not crossings, "A cut crosses these:\n" + "\n".join(sorted(set(crossings)))


main()
