#!/usr/bin/env python3
# Has a browser draw the built program's sheets, and measures them in gray. This sees what the SVG's
# source doesn't show: a stitch or a cord that's faded, shrunk or covered, words that collide, and a
# dedication that touches anything.
import base64, html, itertools, json, os, pathlib, re, shutil, subprocess, sys

YARNS = ["cranberry", "indigo", "moss", "heather", "teal", "cinnamon", "charcoal"]
GRADES = ["easy", "medium", "hard", "expert"]
MESSAGES = ["Hi", "You are a marvel", "A cup of tea and a warm cat", "W" * 45]
# The sheet's own fonts, and then some that a browser may use if it has none of those.
FONTS = ["", "DejaVu Serif", "DejaVu Sans", "Liberation Sans"]
MIN_CONTRAST = 4.5  # between the darkest knit and the palest purl on a sheet, and for a cord
FABRIC = 0.45  # how bright the darkest yarn's fabric is
LEFT, TOP, RIGHT, BOTTOM = 165, 165, 1935, 2805  # the inside of the border
CLEARANCE = 5  # between a dedication's ink and any other
PILED_UP = ("Z" + "\u0301\u0308" * 6 + "g" + "\u0323" * 12) * 20
# The widest of each kind of character, and then the tallest and deepest.
DEDICATIONS = [letter * 60 for letter in "W@mdŒЮصǄ‱😴"] + [
    "For Zoë and Renée, from Björn, at Chloé's café, 6 Jan. 2027!",
    "ỄẶÅgjy|" * 4,
    "Ễ\u0301g\u0323" * 12,
    PILED_UP,
    "לסבתא, באהבה! 🎂",
]

MEASURE = f"const fonts = {json.dumps(FONTS)};" + """
const linear = level => ((level / 255 + 0.055) / 1.055) ** 2.4;

const gray = (data, at) => 0.2126 * linear(data[at]) + 0.7152 * linear(data[at + 1]) + 0.0722 * linear(data[at + 2]);
const median = values => values.sort((a, b) => a - b)[values.length >> 1];
const outline = (shape, count) => Array.from({ length: count }, (_, at) =>
  DOMPoint.fromPoint(shape.getPointAtLength(shape.getTotalLength() * at / count)));

// Returns the median brightness in the middle of a stitch's square, which ignores thin outlines.
function brightness(paper, stitch) {
  const [from, to] = [28, 72].map(inset =>
    new DOMPoint(stitch.x.baseVal.value + inset, stitch.y.baseVal.value + inset)
      .matrixTransform(stitch.parentNode.getScreenCTM()));
  const { data } = paper.getImageData(from.x, from.y, to.x - from.x, to.y - from.y);
  const grays = [];
  for (let at = 0; at < data.length; at += 4) grays.push(gray(data, at));
  return median(grays);
}

// Returns points around a knit, a purl or the chart's dot, in its own square.
function edge_of(sheet, name) {
  if (name == "#knit") return outline(sheet.querySelector("#leg path"), 30).flatMap(it => [it, new DOMPoint(100 - it.x, it.y)]);
  const shape = sheet.querySelector(`${name} path[fill^="#"], ${name} circle`);
  return shape ? outline(shape, 40) : [];
}

// Returns how bright a cable's cord is, how many stitches it goes around, and how many it touches.
function measure_cord(paper, sheet, cable) {
  const strands = [...cable.querySelectorAll("path")], box = cable.getBoundingClientRect();
  const to_page = cable.getScreenCTM(), from_page = to_page.inverse();
  const middle = outline(strands[0], 60).map(point => point.matrixTransform(to_page));
  const inside = [], touched = [];
  for (const stitch of sheet.querySelectorAll("use[x][y]")) {
    const place = stitch.parentNode.getScreenCTM().translate(stitch.x.baseVal.value, stitch.y.baseVal.value);
    const { x, y } = new DOMPoint(50, 50).matrixTransform(place);
    if (x < box.left || x > box.right || y < box.top || y > box.bottom) continue;
    inside.push(stitch);
    const edge = edge_of(sheet, stitch.getAttribute("href")).map(it => it.matrixTransform(from_page.multiply(place)));
    if (edge.some(point => strands.some(strand => strand.isPointInStroke(point)))) touched.push(stitch);
  }
  return [median(middle.map(it => gray(paper.getImageData(it.x, it.y, 1, 1).data, 0))), inside.length, touched.length];
}

// Returns each line of text with its box, when the sheet is set in this font.
function boxes_in(sheet, font) {
  sheet.style.fontFamily = font;
  return [...sheet.querySelectorAll("text")].map(text => {
    const box = text.getBoundingClientRect();
    const spare = box.height / 8;  // A line's box is taller than its letters.
    return [text.textContent, box.left, box.top + spare, box.right, box.bottom - spare];
  });
}

// The picture gives the pixels, and a live copy of the same size says where things are.
function measure(picture) {
  const paper = new OffscreenCanvas(2100, 2970).getContext("2d", { willReadFrequently: true });
  paper.drawImage(picture, 0, 0, 2100, 2970);
  const live = document.getElementById("live");
  live.innerHTML = picture.dataset.source;
  live.firstElementChild.style = "position: fixed; left: 0; top: 0; width: 2100px; height: 2970px";
  const all = name => [...live.querySelectorAll(`use[x][href^="#${name}"]`)].map(it => brightness(paper, it));
  const words = fonts.map(font => boxes_in(live.firstElementChild, font));
  const cords = [...live.querySelectorAll(".cable")].map(cable => measure_cord(paper, live, cable));
  return { knits: all("knit"), purls: all("purl"), cords, words };
}

onload = () => { document.body.textContent = JSON.stringify([...document.images].map(measure)) };
"""

# The pictures come in pairs: a sheet's dedication alone, and then all the rest of that sheet.
MEASURE_INK = f"const clearance = {CLEARANCE};" + """
const paper = new OffscreenCanvas(2100, 700).getContext("2d", { willReadFrequently: true });

// Returns the box around all that isn't white in this part of a picture, or null.
function ink_in(picture, left, top, right, bottom) {
  paper.fillStyle = "#fff";
  paper.fillRect(0, 0, 2100, 700);
  paper.drawImage(picture, 0, 0, 2100, 2970);
  const { data, width } = paper.getImageData(left, top, right - left, bottom - top);
  let box = null;
  for (let at = 0; at < data.length / 4; at++) {
    if (Math.min(data[4 * at], data[4 * at + 1], data[4 * at + 2]) > 250) continue;
    const x = left + at % width, y = top + Math.floor(at / width);
    box = box ? [Math.min(box[0], x), box[1], Math.max(box[2], x + 1), y + 1] : [x, y, x + 1, y + 1];
  }
  return box;
}

onload = () => {
  const found = [];
  for (let at = 0; at < document.images.length; at += 2) {
    const box = ink_in(document.images[at], 0, 0, 2100, 700);
    const around = box.map((edge, side) => edge + (side < 2 ? -clearance : clearance));
    found.push([box, ink_in(document.images[at + 1], ...around)]);
  }
  document.body.textContent = JSON.stringify(found);
};
"""

browser = shutil.which("chromium") or shutil.which("chromium-browser")
if not browser:
    pathlib.Path(os.environ["SKIP_FILE"]).write_text("there's no Chromium to draw the sheets")
    sys.exit(0)


# Saves a scarf's three sheets, and returns their names.
def save_sheets(seed, grade, message, dedication=None):
    yarn = YARNS[seed % len(YARNS)]
    label = f"{grade}-{len(message)}-{yarn}{'-dedicated' if dedication else ''}"
    puzzle, answer, hints = (f"{label}-{it}.svg" for it in ["puzzle", "answer", "hints"])
    options = ["-g", grade, "-m", message, "-s", str(seed), "-y", yarn, "-o", puzzle, "-a", answer]
    options += ["-d", dedication] if dedication else []
    subprocess.run([os.environ["PROGRAM"], *options, "--hint-sheet", hints], check=True)
    return [puzzle, answer, hints]


# Returns what a script finds in these pictures.
def measure(script, pictures):
    page = pathlib.Path("sheets.html").resolve()
    with page.open("w", encoding="utf-8") as out:
        out.write(f'<!doctype html><meta charset="utf-8"><script>{script}</script><div id="live"></div>')
        for svg in pictures:
            source, data = html.escape(svg), base64.b64encode(svg.encode()).decode()
            out.write(f'<img hidden data-source="{source}" src="data:image/svg+xml;base64,{data}">')

    # Chromium's sandbox doesn't run as root. It's only given the sheets that were just made.
    flags = ["--no-sandbox"] if os.geteuid() == 0 else []
    flags += ["--headless", "--disable-gpu", "--disable-background-networking", "--user-data-dir=profile"]
    drawn = subprocess.run([browser, *flags, "--dump-dom", page.as_uri()], capture_output=True, timeout=240)
    assert drawn.returncode == 0, drawn.stderr.decode()
    return json.loads(html.unescape(drawn.stdout.decode().split("<body>")[1].split("</body>")[0]))


def read(name):
    return pathlib.Path(name).read_text(encoding="utf-8")


# Every size of scarf at every grade, with the yarns taking turns, and then one with the most hints.
scarves = [(seed, *scarf) for seed, scarf in enumerate((g, m) for g in GRADES for m in MESSAGES)]
fullest = (109, "expert", "HOORBDHQP?JS!QCZHO")
names = [name for scarf in [*scarves, fullest] for name in save_sheets(*scarf)]
names += [name for scarf in [scarves[-1], fullest] for name in save_sheets(*scarf, "W" * 60)]
assert "31 of 31" in read(names[-1])

sheets = measure(MEASURE, map(read, names))
assert len(sheets) == len(names)

problems = []
for name, sheet in zip(names, sheets):
    assert len(sheet["knits"]) + len(sheet["purls"]) >= (10 if name.endswith("hints.svg") else 220), name
    contrast = (min(sheet["knits"]) + 0.05) / (max(sheet["purls"]) + 0.05)
    if contrast < MIN_CONTRAST:
        problems.append(f"{name}: knits and purls have a contrast of only {contrast:.1f}")

    assert bool(sheet["cords"]) == name.startswith(("hard", "expert")), name
    for brightness, inside, touched in sheet["cords"]:
        assert inside == (4 if name.startswith("hard") else 6), name
        if (FABRIC + 0.05) / (brightness + 0.05) < MIN_CONTRAST:
            problems.append(f"{name}: a cable's cord doesn't stand out from the fabric")
        if touched:
            problems.append(f"{name}: a cable's cord touches {touched} of its stitches")

    for font, lines in zip(FONTS, sheet["words"]):
        where = f"{name} in {font or 'its own font'}"
        for at, (words, left, top, right, bottom) in enumerate(lines):
            if not (LEFT <= left < right <= RIGHT and TOP <= top < bottom <= BOTTOM):
                problems.append(f"{where}: {words!r} isn't inside the border")
            for other, other_left, other_top, other_right, other_bottom in lines[:at]:
                if left < other_right and other_left < right and top < other_bottom and other_top < bottom:
                    problems.append(f"{where}: {words!r} runs into {other!r}")

# A dedication is the same on every sheet. So each is tried in every font on one puzzle, and the
# deepest on all three sheets, for the fullest scarf and for each size.
trials = [(fullest, line, 1, FONTS) for line in DEDICATIONS]
trials += [(scarf, PILED_UP, 3, [""]) for scarf in [fullest, *scarves[-4:]]]
places, pictures = [], []
for scarf, dedication, sheet_count, fonts in trials:
    for name, font in itertools.product(save_sheets(*scarf, dedication)[:sheet_count], fonts):
        svg = read(name).replace('font-family="Georgia', f'font-family="{font or "Georgia"}, Georgia', 1)
        [line] = re.findall('<text id="dedication".*?</text>', svg)
        assert html.unescape(re.sub("<.*?>", "", line)) == dedication, name
        places.append(f"{name} in {font or 'its own font'}: {dedication!r}")
        pictures += [f"{svg.splitlines()[0]}{line}</svg>", svg.replace(line, "")]

inks = measure(MEASURE_INK, pictures)
assert len(inks) == len(places)
for where, ((left, top, right, bottom), other_ink) in zip(places, inks):
    if not (LEFT <= left and right <= RIGHT and TOP <= top) or abs(left + right - 2100) > 24:
        problems.append(f"{where} isn't centered inside the border")
    if other_ink:
        problems.append(f"{where} touches something at {other_ink}")

sys.exit("\n".join(problems) or None)
