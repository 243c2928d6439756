#!/usr/bin/env python3
# Names the three sheets in every way, good and bad. A run with a mistake has to complain of it,
# print nothing, and leave all that was there as it was. Any other run has to deliver its sheets.
import concurrent.futures, itertools, os, pathlib, stat, subprocess, sys, tempfile
from naming import COMMAND, OPTIONS, options_for, right_sheets

SHEETS = right_sheets()

# Each name, and the place that it leads to.
PLACES = {
    "old-1": "old-1",
    "old-2": "old-2",
    "link-to-old-3": "old-3",
    "new-1": "new-1",
    "link-to-new-1": "new-1",
    "new-2": "new-2",
    "/dev/stdout": "stdout",
}

# Each name that no sheet can be saved to, and why.
BAD = {
    "folder": "it's a folder",
    "missing/a": "no such file or folder",
    "old-1/a": "it isn't a folder",
    "old-1/": "the path or the operation is invalid",
    "socket": "it's a pipe, a socket or a device that can't be used here",
}


def place_of(sheet, name):
    return PLACES.get(name, name) if name or sheet != "puzzle" else "stdout"


# Returns the exit code and complaint for the first mistake that shows as the sheets are taken in turn.
def complaint_for(names):
    places = {sheet: place_of(sheet, name) for sheet, name in names.items()}
    there = {"old-1", "old-2", "old-3", "stdout", "folder", "socket"}
    for sheet, name in names.items():
        for first, second in itertools.combinations(OPTIONS, 2):
            if places[first] == places[second] and places[first] in there:
                return 2, f"moths: the {first} and the {second} need different files\n"

        if name in BAD:
            return 3, f'moths: "{name}": {BAD[name]}\n'
        if name:
            there.add(places[sheet])


def held_by(path):
    if path.is_symlink():
        return path.readlink()
    if path.is_dir():
        return contents(path)
    return "a socket" if path.is_socket() else path.read_bytes()


def contents(folder):
    return {path.name: held_by(path) for path in folder.iterdir()}


def problem_with(names):
    with tempfile.TemporaryDirectory(dir=".") as folder:
        folder = pathlib.Path(folder)
        (folder / "folder").mkdir()
        os.mknod(folder / "socket", stat.S_IFSOCK | 0o600)
        for name in ["old-1", "old-2", "old-3"]:
            (folder / name).write_text("kept")
        for name in ["old-3", "new-1"]:
            (folder / f"link-to-{name}").symlink_to(name)

        before = {**contents(folder), "stdout": b""}
        options = options_for(names)
        done = subprocess.run(COMMAND + options, cwd=folder, capture_output=True)
        after = {**contents(folder), "stdout": done.stdout}

    sheets = {place_of(sheet, name): SHEETS[sheet] for sheet, name in names.items() if place_of(sheet, name)}
    complaint = complaint_for(names)
    if (done.returncode, done.stderr.decode()) != (complaint or (0, "")):
        return f"wrong complaint for: moths {' '.join(options)}: {done.returncode}, {done.stderr}"

    # A failed run may leave a file that it was asked for and that wasn't there before.
    if complaint:
        after = {place: held for place, held in after.items() if place in before or place not in sheets}
    if after != (before if complaint else {**before, **sheets}):
        return f"wrong files or output after: moths {' '.join(options)}"


namings = [dict(zip(OPTIONS, names)) for names in itertools.product([None, *PLACES, *BAD], repeat=3)]
with concurrent.futures.ThreadPoolExecutor(4) as pool:
    problems = [problem for problem in pool.map(problem_with, namings) if problem]

if problems:
    sys.exit("\n".join([f"{len(problems)} of {len(namings)} runs went wrong, such as:", *problems[:10]]))
