#!/usr/bin/env python3
# Sends each two of the three sheets to every pair of places, named in every way. If the two are
# apart, each has to hold its own sheet and nothing else. If they're one, the run has to be refused.
import itertools, os, pathlib, subprocess, sys, tempfile
from naming import COMMAND, OPTIONS, options_for, right_sheets

SHEETS = right_sheets()

# Stet's runtime says this in a build for testing.
NOTICE = b"A saved file had other names (hard links), which still have the old contents. (said once an hour)\n"

# Each name, and the place that it leads to. Standard output is a pipe or the file `printed`.
PLACES = {
    "new": "new",
    "./new": "new",
    "link-to-new": "new",
    "old": "old",
    "link-to-old": "old",
    "hard-link-to-old": "hard-link-to-old",
    "printed": "printed",
    "link-to-printed": "printed",
    "/dev/stdout": "stdout",
    "/dev/fd/1": "stdout",
    "link-to-stdout": "stdout",
}


def place_of(name, is_piped):
    place = PLACES[name] if name else "stdout"
    return "printed" if place == "stdout" and not is_piped else place


# Runs in a folder of its own. Returns the exit code, the complaint and what each place holds.
def run(options, is_piped):
    folder = pathlib.Path(tempfile.mkdtemp(dir="."))
    (folder / "old").write_text("kept")
    os.link(folder / "old", folder / "hard-link-to-old")
    for target in ["new", "old", "printed", "/dev/stdout"]:
        (folder / f"link-to-{os.path.basename(target)}").symlink_to(target)

    with open(folder / "printed", "wb") as printed:
        stdout = subprocess.PIPE if is_piped else printed
        done = subprocess.run(COMMAND + options, cwd=folder, stdout=stdout, stderr=subprocess.PIPE)

    held = {file.name: file.read_bytes() for file in folder.iterdir() if not file.is_symlink()}
    return done.returncode, done.stderr.replace(NOTICE, b""), {**held, "stdout": done.stdout or b""}


UNTOUCHED = {"old": b"kept", "hard-link-to-old": b"kept", "printed": b"", "stdout": b""}

problems = []
for (first, second), is_piped in itertools.product(itertools.combinations(OPTIONS, 2), [False, True]):
    refusal = f"moths: the {first} and the {second} need different files\n".encode()

    # There's always a puzzle. If it isn't one of the two, it's saved out of their way.
    aside = {} if first == "puzzle" else {"aside": SHEETS["puzzle"]}
    for names in itertools.product(PLACES if aside else [None, *PLACES], PLACES):
        places = tuple(place_of(name, is_piped) for name in names)
        saved = {**UNTOUCHED, **aside, places[0]: SHEETS[first]}
        if places == ("new", "new"):
            # Two names for a new file are only seen to be one once the first sheet is there.
            expected = 2, refusal, saved
        elif places[0] == places[1] or set(places) == {"old", "hard-link-to-old"}:
            expected = 2, refusal, UNTOUCHED
        else:
            expected = 0, b"", {**saved, places[1]: SHEETS[second]}

        options = options_for({"puzzle": "aside", first: names[0], second: names[1]})
        if run(options, is_piped) != expected:
            problems.append(f"wrong for: moths {' '.join(options)} {'| cat' if is_piped else '> printed'}")

sys.exit("\n".join(problems) or None)
