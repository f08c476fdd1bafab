#!/usr/bin/env python3
"""Checks that the page's words stand out by 7 to 1, so that they can be read in the sun."""
import json
import pathlib
import time

from chromium import open_site

TOUR = [
    "Print", "3 sheets", "Yes, all good", "Pick people", "Zones", "Barns", "Remove", "Add a zone", "Save",
    "Cancel", "Roles", "Main Gate", "People", "Add people", "Close", "Arrange", "Paces", "Farther", "Farther",
    "Snip", "Report lost", "Report lost", "Handed in", "Print", "New refuse lists", "sheets", "Fair",
    "Begin a new season",
]

# Gives the words that are too faint. It leaves out drawings, and buttons that are dimmed because
# they're disabled. Words on a gradient have to stand out from each of its colors.
FAINT_WORDS = r"""(() => {
  document.getAnimations().forEach(animation => animation.finish());
  const pen = document.createElement("canvas").getContext("2d", {willReadFrequently: true});
  function brightness(layers) {
    for (const color of layers) { pen.fillStyle = color; pen.fillRect(0, 0, 1, 1) }
    const [red, green, blue] = [...pen.getImageData(0, 0, 1, 1).data]
      .map(part => part <= 10 ? part / 255 / 12.92 : ((part / 255 + 0.055) / 1.055) ** 2.4);
    return 0.2126 * red + 0.7152 * green + 0.0722 * blue + 0.05;
  }
  function backgrounds(element) {
    if (!element) return [["white"]];
    const style = getComputedStyle(element);
    const isIcon = style.backgroundSize !== "auto";
    const stops = (!isIcon && style.backgroundImage.match(/rgba?\(.*?\)/g)) || ["transparent"];
    return backgrounds(element.parentElement).flatMap(under => stops.map(stop => [...under, style.backgroundColor, stop]));
  }
  const opacity = element => element ? getComputedStyle(element).opacity * opacity(element.parentElement) : 1;
  return [...document.querySelectorAll("body *:not(svg *)")].flatMap(element => {
    const words = [...element.childNodes].map(node => node.nodeType === Node.TEXT_NODE ? node.data : "").join("").trim()
      || element.value || element.placeholder;
    if (!words || !element.checkVisibility() || (element.closest(":disabled") && opacity(element) < 1)) return [];
    const {color} = getComputedStyle(element, words === element.placeholder ? "::placeholder" : null);
    const ink = `color-mix(in srgb, ${color} ${100 * opacity(element)}%, transparent)`;
    const ratios = backgrounds(element).map(under => brightness(under) / brightness([...under, ink]));
    const least = Math.min(...ratios.map(ratio => Math.max(ratio, 1 / ratio)));
    return least >= 7 ? [] : [`${words}: ${least.toFixed(1)} to 1`];
  });
})()"""


def check_that_ticks_show(browser):
    def picture(selector):
        clip = browser.evaluate(f"""(() => {{
          document.getAnimations().forEach(animation => animation.finish());
          const box = document.querySelector("{selector}");
          box.scrollIntoView({{block: "center"}});
          const {{x, y, width, height}} = box.getBoundingClientRect();
          return {{x: scrollX + x + 8, y: scrollY + y + 8, width: width - 16, height: height - 16, scale: 1}};
        }})()""")
        return browser.call("Page.captureScreenshot", clip=clip)["data"]

    for selector in ["form > label > [type=checkbox]", ".held [type=checkbox]"]:
        unticked = picture(selector)
        browser.press(selector)
        assert picture(selector) != unticked, f"A tick doesn't show in {selector}"


def paste_known_names(browser):
    for button in ["People", "Add people"]:
        browser.click(button)
    browser.type("textarea", "Bo Yi, Exhibitor\nBo Yi, Judge")


def open_copy(browser):
    saved = json.dumps(pathlib.Path("site/src/rules/first_format.json").read_text())
    browser.act_on("[type=file]", f"""const chosen = new DataTransfer();
      chosen.items.add(new File([{saved}], "copy.json"));
      element.files = chosen.files;
      element.dispatchEvent(new Event("change", {{bubbles: true}}))""")
    while not browser.evaluate("""document.body.textContent.includes("Keep them")"""):
        time.sleep(0.05)


def main():
    faint = set()
    with open_site() as browser:
        paste_known_names(browser)
        faint.update(browser.evaluate(FAINT_WORDS))
        check_that_ticks_show(browser)
    with open_site() as browser:
        for button in TOUR:
            browser.click(button)
            faint.update(browser.evaluate(FAINT_WORDS))
        browser.click("Cancel")
        open_copy(browser)
        faint.update(browser.evaluate(FAINT_WORDS))
    assert not faint, "These are too faint:\n" + "\n".join(sorted(faint))


main()
