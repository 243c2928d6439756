#!/usr/bin/env python3
# Sends the puzzle and the answer to every pair of places, named in every way. If the two are apart,
# each has to hold its own sheet and nothing else. If they're one, the run has to be refused.
import os, pathlib, subprocess, sys, tempfile

COMMAND = [os.environ["PROGRAM"], "--seed", "1"]
REFUSAL = b"moths: the puzzle and the answer need different files\n"

# Stet's runtime says this in a build for testing.
NOTICE = b"A saved file had other names (hard links), which still have the old contents. (said once an hour)\n"

# Each name, and the place that it leads to. Standard output is a pipe or the file `printed`.
PLACES = {
    "new": "new",
    "./new": "new",
    "link-to-new": "new",
    "old": "old",
    "link-to-old": "old",
    "hard-link-to-old": "hard-link-to-old",
    "printed": "printed",
    "link-to-printed": "printed",
    "/dev/stdout": "stdout",
    "/dev/fd/1": "stdout",
    "link-to-stdout": "stdout",
}


def place_of(name, is_piped):
    place = PLACES[name] if name else "stdout"
    return "printed" if place == "stdout" and not is_piped else place


# Runs in a folder of its own. Returns the exit code, the complaint and what each place holds.
def run(out, answer, is_piped):
    folder = pathlib.Path(tempfile.mkdtemp(dir="."))
    (folder / "old").write_text("kept")
    os.link(folder / "old", folder / "hard-link-to-old")
    for target in ["new", "old", "printed", "/dev/stdout"]:
        (folder / f"link-to-{os.path.basename(target)}").symlink_to(target)

    options = (["--out", out] if out else []) + ["--answer", answer]
    with open(folder / "printed", "wb") as printed:
        stdout = subprocess.PIPE if is_piped else printed
        done = subprocess.run(COMMAND + options, cwd=folder, stdout=stdout, stderr=subprocess.PIPE)

    held = {file.name: file.read_bytes() for file in folder.iterdir() if not file.is_symlink()}
    return done.returncode, done.stderr.replace(NOTICE, b""), {**held, "stdout": done.stdout or b""}


subprocess.run(COMMAND + ["--out", "puzzle.svg", "--answer", "answer.svg"], check=True)
PUZZLE, ANSWER = (pathlib.Path(name).read_bytes() for name in ["puzzle.svg", "answer.svg"])
UNTOUCHED = {"old": b"kept", "hard-link-to-old": b"kept", "printed": b"", "stdout": b""}

problems = []
for is_piped in [False, True]:
    for out in [None, *PLACES]:
        for answer in PLACES:
            places = place_of(out, is_piped), place_of(answer, is_piped)
            if places == ("new", "new"):
                # Two names for a new file are only seen to be one once the puzzle is there.
                expected = 2, REFUSAL, {**UNTOUCHED, "new": PUZZLE}
            elif places[0] == places[1] or set(places) == {"old", "hard-link-to-old"}:
                expected = 2, REFUSAL, UNTOUCHED
            else:
                expected = 0, b"", {**UNTOUCHED, places[0]: PUZZLE, places[1]: ANSWER}

            if run(out, answer, is_piped) != expected:
                options = f"--out {out} " * bool(out) + f"--answer {answer}"
                problems.append(f"wrong for: moths {options} {'| cat' if is_piped else '> printed'}")

sys.exit("\n".join(problems) or None)
