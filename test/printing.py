# For the scripts that have a browser draw the sheets: which scarves they try, and how to measure them.
import base64, html, itertools, json, os, pathlib, shutil, subprocess, sys

YARNS = ["cranberry", "indigo", "moss", "heather", "teal", "cinnamon", "charcoal"]
GRADES = ["easy", "medium", "hard", "expert"]
MESSAGES = ["Hi", "You are a marvel", "A cup of tea and a warm cat", "W" * 45]
# The sheet's own fonts, and then some that a browser may use if it has none of those.
FONTS = ["", "DejaVu Serif", "DejaVu Sans", "Liberation Sans"]
LEFT, TOP, RIGHT, BOTTOM = 165, 165, 1935, 2805  # the inside of the border

# A scarf is a seed, a grade and a message. These are every size at every grade.
SCARVES = [(seed, *scarf) for seed, scarf in enumerate(itertools.product(GRADES, MESSAGES))]
FULLEST = (109, "expert", "HOORBDHQP?JS!QCZHO")  # It has as many hints as a scarf can.

BROWSER = shutil.which("chromium") or shutil.which("chromium-browser")


def skip_if_no_browser():
    if not BROWSER:
        pathlib.Path(os.environ["SKIP_FILE"]).write_text("there's no Chromium to draw the sheets")
        sys.exit(0)


# Saves a scarf's three sheets, and returns their names. The yarns take turns by seed.
def save_sheets(seed, grade, message, dedication=None):
    yarn = YARNS[seed % len(YARNS)]
    label = f"{grade}-{len(message)}-{yarn}{'-dedicated' if dedication else ''}"
    puzzle, answer, hints = (f"{label}-{it}.svg" for it in ["puzzle", "answer", "hints"])
    options = ["-g", grade, "-m", message, "-s", str(seed), "-y", yarn, "-o", puzzle, "-a", answer]
    options += ["-d", dedication] if dedication else []
    subprocess.run([os.environ["PROGRAM"], *options, "--hint-sheet", hints], check=True)
    return [puzzle, answer, hints]


def read(name):
    return pathlib.Path(name).read_text(encoding="utf-8")


# Returns what a JavaScript file in this folder finds in these pictures.
def measure(script_name, pictures, **settings):
    script = f"const settings = {json.dumps(settings)};\n{read(pathlib.Path(__file__).with_name(script_name))}"
    page = pathlib.Path("sheets.html").resolve()
    with page.open("w", encoding="utf-8") as out:
        out.write(f'<!doctype html><meta charset="utf-8"><script>{script}</script><div id="live"></div>')
        for svg in pictures:
            source, data = html.escape(svg), base64.b64encode(svg.encode()).decode()
            out.write(f'<img hidden data-source="{source}" src="data:image/svg+xml;base64,{data}">')

    # Chromium's sandbox doesn't run as root. It's only given the sheets that were just made.
    flags = ["--no-sandbox"] if os.geteuid() == 0 else []
    flags += ["--headless", "--disable-gpu", "--disable-background-networking", "--user-data-dir=profile"]
    drawn = subprocess.run([BROWSER, *flags, "--dump-dom", page.as_uri()], capture_output=True, timeout=240)
    assert drawn.returncode == 0, drawn.stderr.decode()
    return json.loads(html.unescape(drawn.stdout.decode().split("<body>")[1].split("</body>")[0]))
