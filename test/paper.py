#!/usr/bin/env python3
"""Prints the built site to A4 and Letter PDFs in Chromium, and measures what's on each page.

A page test has the print styles, but no paper. So it can't see a sheet that's shrunk to fit, cut
off at a margin or split over two pages.
"""
import re

from chromium import open_site
from pdf import LEAST_MARGIN, PAPERS, bounds, pages_of

# Each size's spots, its width in millimeters, and how many of the ten passes are on each page.
FORMATS = [(5, 75, [6, 4]), (8, 120, [4, 4, 2]), (10, 150, [2] * 5), (12, 180, [2] * 5)]


def outlines(page):
    """Gives the bounds of what shows of each pass's outline, which is any large stroked polygon."""
    transforms, clips, saved, points = [], [], [], []
    for line in page.splitlines():
        *operands, command = line.split(" ")
        if command == "q":
            saved.append((transforms, clips))
        elif command == "Q":
            transforms, clips = saved.pop()
        elif command == "cm":
            transforms = transforms + [list(map(float, operands))]
        elif command in ("m", "l"):
            points.append(tuple(map(float, operands)))
        elif command == "re":
            x, y, width, height = map(float, operands)
            points += [(x, y), (x + width, y + height)]
        elif command in ("W", "W*"):
            clips = clips + [bounds(points, transforms)]
        elif command == "S" and len(points) > 5:
            lefts, bottoms, rights, tops = zip(bounds(points, transforms), *clips)
            if min(rights) - max(lefts) > 30:
                yield max(lefts), max(bottoms), min(rights), min(tops)
        if command in ("S", "f", "f*", "n"):
            points = []


def check(browser, what, pass_width, counts):
    for paper, (width, height) in PAPERS.items():
        where = f"{what} for {pass_width} mm passes, on {paper}"
        pages = [list(outlines(page)) for page in pages_of(browser.print_to_pdf(width, height))]
        found = [len(boxes) for boxes in pages]
        assert found == counts, f"{where}: the pages have {found} outlines, not {counts}"
        for left, bottom, right, top in sum(pages, []):
            # The sheet lies on its side.
            size = (top - bottom, right - left)
            assert abs(size[0] - pass_width) < 0.05 and abs(size[1] - 85) < 0.05, f"{where}: one is {size}"
            margin = min(left, bottom, width - right, height - top)
            assert margin >= LEAST_MARGIN, f"{where}: one is {margin} mm from the edge"


def check_that_only_sheets_print(browser):
    def pages():
        # BDC and EMC are tags for screen readers. They draw nothing, and a modal dialog drops them.
        pdf = browser.print_to_pdf(*PAPERS["A4"])
        return [re.sub(r"(?m)^(.*BDC|EMC)\n", "", page) for page in pages_of(pdf)]

    browser.click("Print")
    plain = pages()
    browser.evaluate("""document.querySelector("[role=tabpanel]").focus({focusVisible: true})""")
    spoilers = [] if pages() == plain else ["the focus"]
    for button in ["Fair", "Begin a new season", "Cancel", "Close"]:
        browser.click(button)
        if pages() != plain:
            spoilers.append(button)
    assert not spoilers, f"These changed what's on the paper: {spoilers}"


def main():
    with open_site() as browser:
        check_that_only_sheets_print(browser)
    with open_site() as browser:
        # The narrowest pass only has room for five zones.
        for button in ["Cash Office", "Remove", "Night Camp", "Remove"]:
            browser.click(button)
        for spots, width, counts in FORMATS:
            for button in ["Zones", f"{spots} spots", "Print", "Everyone"]:
                browser.click(button)
            check(browser, "Cutting sheets", width, counts)
            browser.click("Gate cards")
            check(browser, "Gate cards", width, [1] * 5)


main()
