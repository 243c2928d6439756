# For the scripts that try names for the sheets' files: one scarf, and how to ask for its sheets.
import os, pathlib, subprocess

COMMAND = [os.environ["PROGRAM"], "--seed", "1"]
OPTIONS = {"puzzle": "--out", "answer": "--answer", "hint sheet": "--hint-sheet"}


# Takes the name of each sheet's file. A sheet whose name is None gets no option.
def options_for(names):
    return [word for sheet, name in names.items() if name for word in (OPTIONS[sheet], name)]


# Returns the bytes of each sheet, from a run with three plain names.
def right_sheets():
    subprocess.run(COMMAND + options_for({sheet: sheet for sheet in OPTIONS}), check=True)
    return {sheet: pathlib.Path(sheet).read_bytes() for sheet in OPTIONS}
