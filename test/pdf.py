"""Reads the PDFs that Chromium prints, for the scripts beside this."""
import re
import zlib

PAPERS = {"A4": (210, 297), "Letter": (215.9, 279.4)}

# Printers can't reach the paper's very edge.
LEAST_MARGIN = 12


def stream(pdf, number):
    start = re.search(rb"\n" + number + rb" 0 obj\n.*?stream\n", pdf, re.S).end()
    return zlib.decompressobj().decompress(pdf[start:]).decode("latin-1")


def pages_of(pdf):
    """Gives each page's drawing commands."""
    return [stream(pdf, number) for number in re.findall(rb"/Contents (\d+) 0 R", pdf)]


def bounds(points, transforms):
    """Gives the left, bottom, right and top of some points on the paper, in millimeters."""
    for a, b, c, d, e, f in reversed(transforms):
        points = [(a * x + c * y + e, b * x + d * y + f) for x, y in points]
    xs, ys = zip(*points)
    return [edge * 25.4 / 72 for edge in (min(xs), min(ys), max(xs), max(ys))]
