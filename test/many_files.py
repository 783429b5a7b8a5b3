#!/usr/bin/env python3
"""Gives `normalize` thousands of small files in one command.

Whatever the outputs are, that may take only a few times the processor time that it takes to
normalize the same files in small batches.
"""
import math
import os
import pathlib
import resource
import subprocess

COUNT = 10_000
BATCH = 20
MAX_RATIO = 4


def normalize(inputs, outputs, cpu_seconds):
    """Returns the exit code and the message. The code is negative if time ran out."""
    options = [word for output in outputs for word in ("--out", output)]
    result = subprocess.run(
        [os.environ["PROGRAM"], "normalize", "layout", *inputs, *options],
        capture_output=True,
        text=True,
        preexec_fn=lambda: resource.setrlimit(resource.RLIMIT_CPU, (cpu_seconds, cpu_seconds)),
    )
    return result.returncode, result.stderr


def names(prefix):
    return [f"{prefix}{index}" for index in range(COUNT)]


def expect_contents(files, padding):
    for index, name in enumerate(files):
        assert pathlib.Path(name).read_bytes() == index.to_bytes(2, "little") + padding, name


pathlib.Path("layout").write_text("root r at 0\nrecord r {\nn: u16\npad 1\n}\n")
inputs, existing, fresh = names("in"), names("existing"), names("fresh")
for index, name in enumerate(inputs):
    pathlib.Path(name).write_bytes(index.to_bytes(2, "little") + b"x")

for at in range(0, COUNT, BATCH):
    assert normalize(inputs[at : at + BATCH], existing[at : at + BATCH], 10) == (0, "")
usage = resource.getrusage(resource.RUSAGE_CHILDREN)
limit = math.ceil(MAX_RATIO * (usage.ru_utime + usage.ru_stime))

for outputs in fresh, existing:
    result = normalize(inputs, outputs, limit)
    assert result == (0, ""), (outputs[0], result, limit)
    expect_contents(outputs, b"\0")

os.symlink(inputs[0], "soft")
os.link(inputs[-2], "hard")
os.link(existing[0], "twin")
for last, problem in [
    ("soft", "is an input, so it won't be overwritten"),
    ("hard", "is an input, so it won't be overwritten"),
    ("./layout", "is an input, so it won't be overwritten"),
    ("twin", "is named as two outputs"),
]:
    result = normalize(inputs, existing[:-1] + [last], limit)
    assert result == (2, f"unequal: {last} {problem}\n"), (last, result, limit)

expect_contents(inputs, b"x")
