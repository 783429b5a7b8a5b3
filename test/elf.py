#!/usr/bin/env python3
"""Tries examples/elf.layout on objects that gcc wrote, and links and runs the normalized ones."""
import os
import pathlib
import re
import subprocess

LAYOUT = pathlib.Path(__file__).resolve().parent.parent / "examples" / "elf.layout"

C_SOURCE = """
#include <stdio.h>
static char zeros[100000] __attribute__((aligned(4096)));
static _Thread_local int local = 3;
int count = 4, recount = 5;
int main(int argc, char **argv) { printf("%d\\n", zeros[argc] + local + count + recount); }
"""

# Templates and exceptions bring section groups and unwinding tables.
CPP_SOURCE = """
#include <cstdio>
template <class T> T twice(T n) { return n + n; }
int main() { try { throw twice(6); } catch (int n) { std::printf("%d\\n", n); } }
"""


def call(*command, code=0):
    done = subprocess.run(command, capture_output=True, text=True)
    assert done.returncode == code, done
    return done.stdout + done.stderr


def run(code, command, *arguments, layout=LAYOUT):
    return call(os.environ["PROGRAM"], command, layout, *arguments, code=code)


def read(path):
    return pathlib.Path(path).read_bytes()


pathlib.Path("sum.c").write_text(C_SOURCE)
pathlib.Path("sum_with_a_longer_name.c").write_text(C_SOURCE)
pathlib.Path("twice.cc").write_text(CPP_SOURCE)

for compiler, source in ("gcc", "sum.c"), ("g++", "twice.cc"):
    for flags in "-O0", "-g", "-O2 -g3 -fPIC -ffunction-sections -fdata-sections":
        call(compiler, *flags.split(), "-c", source, "-o", "a.o")

        # An object with unexplained bytes would be refused here.
        run(0, "normalize", "a.o", "--out", "b.o")
        assert "only in harmless ways" in run(0, "compare", "a.o", "b.o")
        run(0, "normalize", "b.o", "--out", "c.o")
        assert read("b.o") == read("c.o")

        call(compiler, "a.o", "-o", "original")
        call(compiler, "b.o", "-o", "program")
        assert call("./program") == "12\n"
        assert read("program") == read("original")

assert "header.type at 0x10" in run(2, "compare", "program", "program")
assert "header.type at 0x10" in run(2, "normalize", "program", "--out", "new")

# Under a looser layout that fixes each section, a linked program still starts once it's normalized.
loose = re.sub(r"(-> .*?) if kind", r"\1 fixed if kind", LAYOUT.read_text())
for strict, relaxed in [
    ("type: u16 = 1", "type: u16"),
    ("segments: u64 = 0", "segments: u64 -> segments(segment_count) fixed"),
    ("segment_count: u16 = 0", "segment_count: u16"),
]:
    loose = loose.replace(strict, relaxed)
loose += "record segments(count) {\nall: segment[count]\n}\nrecord segment {\nv: bytes[56]\n}\n"
pathlib.Path("loose.layout").write_text(loose)

pathlib.Path("padded").write_bytes(read("program") + bytes(100))
run(0, "normalize", "program", "padded", "--out", "new", "--out", "other", layout="loose.layout")
assert read("new") == read("other")
os.chmod("new", 0o755)
assert call("./new") == "12\n"

# Renaming a source is three changes, and they get every byte.
call("gcc", "-c", "sum.c", "sum_with_a_longer_name.c")
report = run(1, "compare", "sum.o", "sum_with_a_longer_name.o", "--all")
paths = re.findall(r"^ +[\d,]+  (.*?)(?: at 0x.*)?$", report, re.MULTILINE)
assert sorted(re.sub(r"\[\d+ ", "[", path) for path in paths) == [
    'header.sections.all[name=".strtab"].data.content',
    'header.sections.all[name=".strtab"].size',
    'header.sections.all[name=".symtab"].symbols.all[name="sum_with_a_longer_name.c"].name',
], report
assert '"sum.c" -> "sum_with_a_longer_name.c"\n' in report, report
