#!/usr/bin/env python3
"""Gives the built program files that are made to cost far more than their size.

Each run's peak memory has to stay in proportion to the file. Its processor time has a limit that
leaves plenty of room for a slow machine, but not for work that's quadratic in the larger files.
"""
import os
import pathlib
import resource
import struct
import subprocess

BASE_MEMORY = 64 << 20
MEMORY_PER_BYTE = 150
CPU_SECONDS = 30


def words(*numbers):
    return struct.pack(f"<{len(numbers)}I", *numbers)


def rows(count, row):
    out = bytearray()
    for index in range(count):
        out += words(*row(index))
    return out


def long_text(count, last=b"a"):
    return b"a" * (10 * count - 2) + last + b"\0"


def one_shared_key(count):
    layout = """root r at 0; record r {; n: u32; e: e[n] unordered by s.t, k; }
        record e {; s: u32 -> s; k: u32; }; record s pooled {; t: text; }"""
    return layout, words(count) + rows(count, lambda k: (4 + 8 * count, k)) + long_text(count), (0, 0)


def many_lists_keyed_by_two_texts(count):
    layout = """root r at 0; record r {; n: u32; l: l[n]; }; record l {; e: e[2] unordered by s.t; }
        record e {; s: u32 -> s; }; record s {; t: text; }"""
    lists = words(4 + 18 * count, 4 + 8 * count) * count
    return layout, words(count) + lists + long_text(count) + long_text(count, b"b"), (0, 0)


def key_through_a_reference(count):
    layout = """numbering id from 1; root r at 0; record e {; to: u32 refers id; k: u32; }
        record r {; id: u32 defines id; n: u32; e: e[n] unordered by to.t, k; t: text; }"""
    return layout, words(1, count) + rows(count, lambda k: (1, k)) + long_text(count), (0, 0)


def overlapping_texts(count):
    layout = """root r at 0; record r {; n: u32; e: e[n]; }
        record e {; s: u32 -> s; }; record s {; t: text; }"""
    return layout, words(count) + rows(count, lambda k: [4 + 4 * count + k]) + long_text(count), (2, 2)


def one_list_read_with_many_counts(count):
    layout = """root r at 0; record r {; n: u32; e: e[n]; }; record e {; n: u32; to: u32 -> t(n); }
        record t(n) {; v: v[n]; }; record v {; n: u64; }"""
    return layout, words(count) + rows(count, lambda k: (count - k, 4)), (2, 2)


def counts_that_claim_the_whole_file(count):
    layout = "root r at 0; record r {; n: u32; e: e[n]; }; record e {; n: u32; v: v[n]; }"
    return layout + "; record v {; n: u64; }", words(4 * count) * (count + 2), (2, 2)


def links_that_no_order_fits(count):
    """Each link of a chain needs its own copy of the pooled value, so the search has to give up."""
    layout = """root r at 0; record r {; next: u32 -> r null 0; s: i8 -> s from field; }
        record s pooled {; n: u64; }"""
    file = bytearray()
    for k in range(1, count + 1):
        file += words(13 * (k % count)) + b"\1" + words(7, 7)
    return layout, file, (0, 2)


def no_room_among_fixed_records(count):
    """Once the blob has taken their room, each small record tries every fixed one's end in vain."""
    layout = """gaps fill 0; root r at 0; record r {; n: u32; blob: u32 -> b(n); e: e[n]; }
        record e {; s: u32 -> s; f: u32 -> f fixed; }; record b(n) {; v: u32[n]; }
        record s {; last: u32 -> f from field fixed; }; record f {; n: u32; }"""
    small, fixed, blob = 8 + 8 * count, 8 + 12 * count, 8 + 16 * count
    root = words(count, blob) + rows(count, lambda k: (small + 4 * k, fixed + 4 * k))
    links = rows(count, lambda k: [blob - 4 - (small + 4 * k)])
    return layout, root + links + words(7) * 2 * count, (0, 0)


def a_ring_whose_links_all_disagree(count):
    """The records are equal and shared, and the root's links lead to others of them."""
    layout = """root r at 0; record r {; n: u32; e: e[n]; }; record e {; s: u32 -> s; }
        record s {; next: u32 -> s; v: u32; }"""
    first = 4 + 4 * count
    ring = rows(count, lambda k: (first + 8 * ((k + 1) % count), 7))
    links = [rows(count, lambda k: [first + 8 * (k * step % count)]) for step in (1, 3)]
    return layout, [words(count) + row + ring for row in links], (1, 0)


def links_that_switch_between_two_long_copies(count):
    layout = """root r at 0; record r {; n: u32; e: e[n]; }
        record e {; s: u32 -> s; }; record s pooled {; t: text; }"""
    links = [rows(count, lambda k: [4 + 4 * count + 10 * count * (k % n == 0)]) for n in (2, 3)]
    return layout, [words(count) + row + long_text(count) * 2 for row in links], (0, 0)


def empty_records_inside_and_beside_another(count):
    layout = """root r at 0; record r {; n: u32; e: e[n]; }
        record e {; inside: u32 -> z; beside: u32 -> z; v: u64; }; record z {; v: bytes[0]; }"""
    end = 4 + 16 * count
    files = [words(count) + words(at, end, 7, 7) * count for at in (1, end)]
    return layout, files, (0, 0)


NAMES = """root r at 0; record r {; n: u32; size: u32; e: e[n bytes] ORDER by name; t: bytes[size]; }
    record e {; name: u32 name in r.t; }"""


def with_names(offsets, table):
    return words(4 * len(offsets), len(table), *offsets) + table


def names_in_one_long_text(count):
    """As keys, they have to be sorted. Each has to be found in the table's first copy of the text."""
    file = with_names(range(10 * count, 11 * count), long_text(count) * 2)
    return NAMES.replace("ORDER", "unordered"), file, (0, 0)


def names_in_a_text_with_no_short_period(count):
    text, before = b"a", b"b"
    while len(text) < 10 * count:
        text, before = text + before, text
    return NAMES.replace("ORDER", "unordered"), with_names(range(count), text + b"\0"), (0, 0)


def names_in_a_text_with_no_end(count):
    return NAMES.replace("ORDER", "shown"), with_names(range(count), b"a" * 10 * count), (2, 2)


def names_that_all_changed_at_the_end(count):
    """The report shows each from near its first difference."""
    files = [with_names(range(count), long_text(count, last)) for last in (b"a", b"b")]
    return NAMES.replace("ORDER", "shown"), files, (1, 0)


def keys_that_all_have_other_offsets(count):
    files = [with_names(range(k, k + count), b"b" * k + long_text(count)) for k in (0, 1)]
    return NAMES.replace("ORDER", "unordered"), files, (1, 0)


def a_table_for_each_name(count):
    layout = """root r at 0; record r {; n: u32; e: e[n]; }
        record e {; name: u32 name in r.e[k].t; k: u32; t: bytes[4]; }"""
    return layout, words(count) + rows(count, lambda k: (k % 4, count - 1 - k, 0x6161)), (0, 0)


def run(*arguments):
    """Returns the exit code and the peak memory in bytes."""
    child = subprocess.Popen(
        [os.environ["PROGRAM"], *arguments],
        stdout=subprocess.DEVNULL,
        stderr=subprocess.DEVNULL,
        preexec_fn=lambda: resource.setrlimit(resource.RLIMIT_CPU, (CPU_SECONDS, CPU_SECONDS)),
    )
    _, status, usage = os.wait4(child.pid, 0)
    return os.waitstatus_to_exitcode(status), usage.ru_maxrss * 1024


COMMANDS = ["compare layout file other --all", "normalize layout file --out new"]

# Each returns a layout, a file or a list of two, and the commands' exit codes.
CASES = [
    one_shared_key,
    many_lists_keyed_by_two_texts,
    key_through_a_reference,
    overlapping_texts,
    one_list_read_with_many_counts,
    counts_that_claim_the_whole_file,
    links_that_no_order_fits,
    no_room_among_fixed_records,
    a_ring_whose_links_all_disagree,
    links_that_switch_between_two_long_copies,
    empty_records_inside_and_beside_another,
    names_in_one_long_text,
    names_in_a_text_with_no_short_period,
    names_in_a_text_with_no_end,
    names_that_all_changed_at_the_end,
    keys_that_all_have_other_offsets,
    a_table_for_each_name,
]

# The small files go first, so that quadratic memory fails the test before it can fill the machine.
for count in 10_000, 400_000:
    for case in CASES:
        layout, files, expected_codes = case(count)
        file, other = files if isinstance(files, list) else (files, files)
        pathlib.Path("layout").write_text(layout.replace(";", "\n"))
        pathlib.Path("file").write_bytes(file)
        pathlib.Path("other").write_bytes(other)
        for command, expected_code in zip(COMMANDS, expected_codes):
            code, memory = run(*command.split())
            what = f"{case.__name__}({count}), {command}: exit {code}, {memory:,} bytes of memory"
            assert code == expected_code, what
            assert memory <= BASE_MEMORY + MEMORY_PER_BYTE * len(file), what
