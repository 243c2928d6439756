#!/usr/bin/env python3
# Has a browser draw the widest, tallest and deepest dedications, and checks that the ink of each is
# centered inside the border, and clear of all else on the sheet.
import html, itertools, re, sys
from printing import FONTS, FULLEST, LEFT, RIGHT, SCARVES, TOP
from printing import measure, read, save_sheets, skip_if_no_browser

CLEARANCE = 5  # between a dedication's ink and any other
PILED_UP = ("Z" + "\u0301\u0308" * 6 + "g" + "\u0323" * 12) * 20
# The widest of each kind of character, and then the tallest and deepest.
DEDICATIONS = [letter * 60 for letter in "W@mdŒЮصǄ‱😴"] + [
    "For Zoë and Renée, from Björn, at Chloé's café, 6 Jan. 2027!",
    "ỄẶÅgjy|" * 4,
    "Ễ\u0301g\u0323" * 12,
    PILED_UP,
    "לסבתא, באהבה! 🎂",
]

# A dedication is the same on every sheet. So each is tried in every font on one puzzle, and the
# deepest on all three sheets, for the fullest scarf and for each size.
TRIALS = [(FULLEST, line, 1, FONTS) for line in DEDICATIONS]
TRIALS += [(scarf, PILED_UP, 3, [""]) for scarf in [FULLEST, *SCARVES[-4:]]]


# Returns two pictures of a sheet in this font: its dedication alone, and all the rest.
def take_apart(name, dedication, font):
    svg = read(name).replace('font-family="Georgia', f'font-family="{font or "Georgia"}, Georgia', 1)
    [line] = re.findall('<text id="dedication".*?</text>', svg)
    assert html.unescape(re.sub("<.*?>", "", line)) == dedication, name
    return [f"{svg.splitlines()[0]}{line}</svg>", svg.replace(line, "")]


def problems():
    places, pictures = [], []
    for scarf, dedication, sheet_count, fonts in TRIALS:
        for name, font in itertools.product(save_sheets(*scarf, dedication)[:sheet_count], fonts):
            places.append(f"{name} in {font or 'its own font'}: {dedication!r}")
            pictures += take_apart(name, dedication, font)

    inks = measure("measure_ink.js", pictures, clearance=CLEARANCE)
    assert len(inks) == len(places)
    for where, ((left, top, right, bottom), other_ink) in zip(places, inks):
        if not (LEFT <= left and right <= RIGHT and TOP <= top) or abs(left + right - 2100) > 24:
            yield f"{where} isn't centered inside the border"
        if other_ink:
            yield f"{where} touches something at {other_ink}"


skip_if_no_browser()
sys.exit("\n".join(problems()) or None)
