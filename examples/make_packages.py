"""Writes four builds that fit package.layout into the current folder.

    python3 make_packages.py [SYMBOL_COUNT]

first.pkg is the reference. In longer.pkg, one source path is longer. gapped.pkg has that path too,
and a 4-byte gap three symbols later. shuffled.pkg means the same as first.pkg, but has other
placement, entry order, symbol numbers and padding.
"""
import random
import struct
import sys


def build(count, longer=None, gapped=None, shuffle=False):
    order, rows, ids = list(range(count)), list(range(count)), list(range(1, count + 1))
    noise = random.Random(1)
    if shuffle:
        for items in order, rows, ids:
            noise.shuffle(items)

    code = random.Random(2).randbytes(24 * count)
    out = bytearray(16 + 16 * count)
    names, bodies = {}, {}
    for n in order:
        out += bytes(4 if n == gapped else 0)
        names[n] = len(out)
        out += b"f%d\0" % n
        source = len(out)
        out += b"%ssrc/f%d.c\0" % (b"/tmp/build/" if n == longer else b"", n)
        gap = -len(out) % 4
        out += noise.randbytes(gap) if shuffle else bytes(gap)
        bodies[n] = len(out)
        out += struct.pack("<IH", source, 24) + code[24 * n : 24 * n + 24]

    for row, n in enumerate(rows):
        at = 16 + 16 * row
        callee = ids[(n + 1) % count]
        struct.pack_into("<IIIi", out, at, names[n], ids[n], callee, bodies[n] - (at + 12))

    struct.pack_into("<HIIHI", out, 0, 0x4B50, len(out), count, 0xEEEE if shuffle else 0, 16)
    return out


count = int(sys.argv[1]) if len(sys.argv) > 1 else 200
for name, options in [
    ("first", {}),
    ("longer", {"longer": 3}),
    ("gapped", {"longer": 3, "gapped": 6}),
    ("shuffled", {"shuffle": True}),
]:
    with open(f"{name}.pkg", "wb") as file:
        file.write(build(count, **options))
