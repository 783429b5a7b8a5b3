#!/usr/bin/env python3
"""Gives `normalize` thousands of small files in one command."""
import os
import pathlib
import resource
import subprocess

COUNT = 10_000
CPU_SECONDS = 30


def normalize(inputs, outputs):
    """Returns the exit code and the message."""
    options = [word for output in outputs for word in ("--out", output)]
    result = subprocess.run(
        [os.environ["PROGRAM"], "normalize", "layout", *inputs, *options],
        capture_output=True,
        text=True,
        preexec_fn=lambda: resource.setrlimit(resource.RLIMIT_CPU, (CPU_SECONDS, CPU_SECONDS)),
    )
    return result.returncode, result.stderr


pathlib.Path("layout").write_text("root r at 0\nrecord r {\nn: u16\npad 1\n}\n")
inputs = [f"in{index}" for index in range(COUNT)]
outputs = [f"out{index}" for index in range(COUNT)]
for index, name in enumerate(inputs):
    pathlib.Path(name).write_bytes(index.to_bytes(2, "little") + b"x")

result = normalize(inputs, outputs)
assert result == (0, ""), result
for index, name in enumerate(outputs):
    assert pathlib.Path(name).read_bytes() == index.to_bytes(2, "little") + b"\0", name
