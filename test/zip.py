#!/usr/bin/env python3
"""Tries examples/zip.layout on archives that another program wrote, and has it read the results."""
import os
import pathlib
import subprocess
import zipfile

LAYOUT = pathlib.Path(__file__).resolve().parent.parent / "examples" / "zip.layout"
FILES = {f"src/file{n}.txt": f"line {n}\n".encode() * n for n in range(40)}


def write(path, names, late=None):
    with zipfile.ZipFile(path, "w") as archive:
        for name in names:
            info = zipfile.ZipInfo(name, (2020, 1, 1, 0, 0, 2 if name == late else 0))
            archive.writestr(info, FILES[name], zipfile.ZIP_DEFLATED)


def run(code, command, *arguments):
    done = subprocess.run(
        [os.environ["PROGRAM"], command, LAYOUT, *arguments], capture_output=True, text=True
    )
    assert done.returncode == code, done
    return done.stdout


write("a.zip", list(FILES))
write("b.zip", reversed(FILES))
write("c.zip", reversed(FILES), late="src/file7.txt")

assert "entries are in another order" in run(0, "compare", "a.zip", "b.zip")
report = run(1, "compare", "a.zip", "c.zip")
assert report.count('[name="src/file7.txt"]') >= 2 and report.count(": 0 -> 1\n") == 2, report

run(0, "normalize", "a.zip", "b.zip", "--out", "a2.zip", "--out", "b2.zip")
assert pathlib.Path("a2.zip").read_bytes() == pathlib.Path("b2.zip").read_bytes()
with zipfile.ZipFile("b2.zip") as archive:
    assert archive.namelist() == sorted(FILES)
    assert {name: archive.read(name) for name in FILES} == FILES
