#!/usr/bin/env python3
"""Prints long refuse lists to A4 and Letter PDFs in Chromium, and reads back what's on each page."""
import re

from chromium import open_site
from pdf import LEAST_MARGIN, PAPERS, bounds, pages_of, stream

LOST = range(11, 131)


def letters_of(pdf):
    """Gives the letter that each glyph of the PDF's one font stands for."""
    [number] = re.findall(rb"/ToUnicode (\d+) 0 R", pdf)
    table = stream(pdf, number).split("endcodespacerange")[1]
    letters = {}
    for first, last, code in re.findall(r"(?m)^<(\w+)> (?:<(\w+)> )?<(\w+)>$", table):
        for offset in range(int(last or first, 16) - int(first, 16) + 1):
            letters[int(first, 16) + offset] = chr(int(code, 16) + offset)
    return letters


def glyphs(page):
    """Gives each glyph on a page, and its place on the paper in millimeters."""
    transforms, saved = [], []
    for line in page.splitlines():
        *operands, command = line.split(" ")
        if command == "q":
            saved.append(transforms)
        elif command == "Q":
            transforms = saved.pop()
        elif command == "cm":
            transforms = transforms + [list(map(float, operands))]
        elif command == "Tm":
            text_matrix, x, y = list(map(float, operands)), 0, 0
        elif command == "Tj":
            if "Td" in operands:
                x, y = x + float(operands[0]), y + float(operands[1])
            for code in re.findall(r"\w{4}", operands[-1]):
                yield int(code, 16), bounds([(x, y)], transforms + [text_matrix])[:2]


def lose_passes(browser):
    # Chromium makes no PDF while it's waiting on a print dialog.
    browser.evaluate("window.print = () => {}")
    for button in ["People", "Add people"]:
        browser.click(button)
    browser.type("textarea", "\n".join(f"Stall {number}, Vendor" for number in LOST))
    for button in ["Add 120 people", "Print", "33 sheets", "Yes, all good", "Snip"]:
        browser.click(button)

    # The buttons rest after each report, so this runs the page's clock fast.
    browser.evaluate("""{
      const [wait, now] = [setTimeout, performance.now.bind(performance)];
      window.setTimeout = (wake, delay) => wait(wake, delay / 100);
      performance.now = () => now() * 100;
    }""")
    for number in reversed(LOST):
        browser.type(".finder input", str(number))
        browser.click("Report lost")


def main():
    with open_site() as browser:
        lose_passes(browser)
        for button in ["Print", "New refuse lists"]:
            browser.click(button)
        for paper, (width, height) in PAPERS.items():
            pdf = browser.print_to_pdf(width, height)
            letters, pages = letters_of(pdf), [list(glyphs(page)) for page in pages_of(pdf)]
            margin = min(min(x, y, width - x, height - y) for page in pages for _, (x, y) in page)
            assert margin >= LEAST_MARGIN, f"On {paper}, a letter is {margin} mm from the edge"
            texts = ["".join(letters[glyph] for glyph, _ in page) for page in pages]
            assert len(texts) == 27, f"On {paper}, there are {len(texts)} pages"
            for index, gate in enumerate(["Main Gate", "Food Court", "Cash Office"]):
                own = texts[9 * index:9 * index + 9]
                for place, text in enumerate(own, 1):
                    assert text.startswith(f"{gate}Page {place} of 9"), f"On {paper}, a page has {text}"
                lines = re.findall(r"\d+Stall \d+Vendor", "".join(own))
                assert lines == [f"{n}Stall {n}Vendor" for n in LOST], f"On {paper}, {gate} has {lines}"


main()
