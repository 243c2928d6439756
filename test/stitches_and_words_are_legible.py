#!/usr/bin/env python3
# Has a browser draw the built program's sheets, and measures them in gray. This sees what the SVG's
# source doesn't show: a stitch or a cord that's faded, shrunk or covered, and words that collide.
import sys
from printing import BOTTOM, FONTS, FULLEST, LEFT, RIGHT, SCARVES, TOP
from printing import measure, read, save_sheets, skip_if_no_browser

MIN_CONTRAST = 4.5  # between the darkest knit and the palest purl on a sheet, and for a cord
FABRIC = 0.45  # how bright the darkest yarn's fabric is


def contrast(light, dark):
    return (light + 0.05) / (dark + 0.05)


def stitch_problems(name, knits, purls):
    assert len(knits) + len(purls) >= (10 if name.endswith("hints.svg") else 220), name
    worst = contrast(min(knits), max(purls))
    if worst < MIN_CONTRAST:
        yield f"{name}: knits and purls have a contrast of only {worst:.1f}"


def cord_problems(name, cords):
    assert bool(cords) == name.startswith(("hard", "expert")), name
    for brightness, inside, touched in cords:
        assert inside == (4 if name.startswith("hard") else 6), name
        if contrast(FABRIC, brightness) < MIN_CONTRAST:
            yield f"{name}: a cable's cord doesn't stand out from the fabric"
        if touched:
            yield f"{name}: a cable's cord touches {touched} of its stitches"


def word_problems(where, lines):
    for at, (words, left, top, right, bottom) in enumerate(lines):
        if not (LEFT <= left < right <= RIGHT and TOP <= top < bottom <= BOTTOM):
            yield f"{where}: {words!r} isn't inside the border"
        for other, other_left, other_top, other_right, other_bottom in lines[:at]:
            if left < other_right and other_left < right and top < other_bottom and other_top < bottom:
                yield f"{where}: {words!r} runs into {other!r}"


def problems():
    names = [name for scarf in [*SCARVES, FULLEST] for name in save_sheets(*scarf)]
    names += [name for scarf in [SCARVES[-1], FULLEST] for name in save_sheets(*scarf, "W" * 60)]
    assert "31 of 31" in read(names[-1])

    sheets = measure("measure_sheets.js", map(read, names), fonts=FONTS)
    assert len(sheets) == len(names)
    for name, sheet in zip(names, sheets):
        yield from stitch_problems(name, sheet["knits"], sheet["purls"])
        yield from cord_problems(name, sheet["cords"])
        assert len(sheet["words"]) == len(FONTS), name
        for font, lines in zip(FONTS, sheet["words"]):
            yield from word_problems(f"{name} in {font or 'its own font'}", lines)


skip_if_no_browser()
sys.exit("\n".join(problems()) or None)
