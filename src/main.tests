// These tests run the real main on a simulated machine.
import server/scenarios { CommandResult, check_all_or_nothing, check_concurrent, run_command }
import server/scenarios { read_file_bytes, write_file }
import ./samples { bytes_of, lines_of }

const pair_layout = """
  gaps fill 0 stray 1
  root pair at 0
  record pair \{
    first: u8 -> word
    second: u8 -> word
  }
  record word \{
    letters: text
  }
  """

// The files a and b mean the same.
fn with_tool(scene: fn()) {
  scenarios.run(main, autostart: false, files: [("layout", pair_layout)], () => {
    write_file("a", bytes_of("0402 6200 6100"))
    write_file("b", bytes_of("0305 ee 6100 6200"))
    scene()
  })
}

fn write_layout(text: Str) { write_file("layout", lines_of(text)) }

fn trouble(message: Str) -> CommandResult {
  CommandResult { exit_code: 2, stderr: "unequal: {message}\n" }
}

test "compare's exit code says what it found" with scenarios {
  with_tool(() => {
    expect run_command("compare layout a a")
      == CommandResult { stdout: "The files are identical.\n" }
    expect run_command("compare layout a b").exit_code == 0
    write_file("c", bytes_of("0402 6200 6300"))
    expect run_command("compare layout a c") == CommandResult {
      exit_code: 1,
      stdout: """
        The files have 6 and 6 bytes, and differ in 1.

        Real changes: 1 byte
          1  pair.first.letters at 0x4: "a" -> "c"

        The files have real changes.

        """,
    }

    write_file("c", bytes_of("0402 6200 6100 eeee"))
    expect run_command("compare layout a c").exit_code == 3
    write_file("c", bytes_of("0409"))
    expect run_command("compare layout a c")
      == trouble("c: pair.first at 0x0 points outside the file")
  })
}

test "unexplained bytes leave compare undecided, and stop normalize" with scenarios {
  with_tool(() => {
    write_layout(`root r at 0; record r {; v: u8; }`)
    write_file("a", "axy")
    write_file("b", "axz")
    expect run_command("compare layout a b") == CommandResult {
      exit_code: 3,
      stdout: """
        The files have 3 and 3 bytes, and differ in 1.

        Unexplained: 1 byte
          1  bytes in no record: 2 from 0x1 in the first file, 2 from 0x1 in the second

        No real change was found, but the layout doesn't explain every byte.

        """,
    }

    expect run_command("normalize layout a --out new")
      == trouble("a: the layout doesn't explain 2 bytes at 0x1")
    expect read_file_bytes("new") is none
  })
}

test "compare lists an eleventh cause only with --all" with scenarios {
  with_tool(() => {
    write_layout(`root r at 0; record r {; e: e[11]; }; record e {; v: u8; }`)
    write_file("a", [u8(0); 11])
    write_file("b", [u8(1); 11])
    expect not run_command("compare layout a b").stdout.contains("r.e[10].v")
    expect run_command("compare layout a b --all").stdout.contains("r.e[10].v")
  })
}

test "normalize rewrites both files, and leaves the originals" with scenarios {
  with_tool(() => {
    expect run_command("normalize layout a b -o a2 -o b2") == CommandResult {}
    expect read_file_bytes("a2") == bytes_of("0204 6100 6200")
    expect read_file_bytes("b2") == bytes_of("0204 6100 6200")
    expect read_file_bytes("a") == bytes_of("0402 6200 6100")
  })
}

test "normalize merges pooled copies and drops stray bytes before a root at the end"
    with scenarios {
  with_tool(() => {
    write_layout(
      `endian big; gaps fill 0 stray 1; root r at end - 6`
        + `; record r {; a: u16 -> s; b: u16 -> s; c: u16 -> s; }; record s pooled {; t: text; }`
    )
    wanted = bytes_of("6100 6200 0000 0002 0000")
    write_file("a", bytes_of("6200 6100 78 6100 0002 0000 0005"))
    write_file("wanted", wanted)
    expect run_command("normalize layout a --out new") == CommandResult {}
    expect read_file_bytes("new") == wanted
    expect run_command("compare layout wanted new")
      == CommandResult { stdout: "The files are identical.\n" }
  })
}

test "each output is the normal form of its own file" with scenarios {
  with_tool(() => {
    write_file("c", bytes_of("0402 6200 6300"))
    expect run_command("normalize layout a c -o a2 -o c2") == CommandResult {}
    expect read_file_bytes("a2") == bytes_of("0204 6100 6200")
    expect read_file_bytes("c2") == bytes_of("0204 6300 6200")
  })
}

test "normalize won't overwrite an input or its own output" with scenarios {
  with_tool(() => {
    for input in ["a", "./b", "layout"] {
      expect run_command("normalize layout a b -o a2 -o {input}")
        == trouble("{input} is an input, so it won't be overwritten")
    }

    expect run_command("normalize layout a a b --out ./b --out x --out y")
      == trouble("./b is an input, so it won't be overwritten")
    expect run_command("normalize layout a b -o a2") == trouble("give one --out for each file")
    expect run_command("normalize layout a b -o a2 -o a2") == trouble("a2 is named as two outputs")
    expect read_file_bytes("a2") is none
    expect run_command("normalize layout a b -o a2 -o ./a2")
      == trouble("./a2 is named as two outputs")
  })
}

test "nothing is written if one file can't be normalized" with scenarios {
  with_tool(() => {
    command = "normalize layout a c -o a2 -o c2"
    expect run_command(command) == trouble("c: no such file or folder")
    write_file("c", bytes_of("0209 6100"))
    expect run_command(command) == trouble("c: pair.second at 0x1 points outside the file")
    write_file("c", bytes_of("0202 6100 eeee"))
    expect run_command(command) == trouble("c: the layout doesn't explain 2 bytes at 0x4")

    // Once c's two words are merged, the only place for them is the offset that means null.
    strict =
      pair_layout.replace("gaps fill 0 stray 1", "").replace("record word", "record word pooled")
    write_layout(strict.replace("first: u8 -> word", "first: u8 -> word null 2"))
    write_file("c", bytes_of("0402 6100 6100"))
    expect run_command(command)
      == trouble("c: in the standard arrangement, pair.first can't hold 2")
    expect read_file_bytes("a2") is none
  })
}

test "a mistake in the layout is reported with its line" with scenarios {
  with_tool(() => {
    write_layout("\nendian middle\n")
    expect run_command("normalize layout a -o a2")
      == trouble("layout:2: expected `little` or `big`")
  })
}

test "a condition on a value that its field can't have is refused" with scenarios {
  with_tool(() => {
    write_file("a", bytes_of("ff01"))
    write_file("b", bytes_of("ff02"))
    write_layout(`gaps fill 0 stray 3; root r at 0; record r {; k: i8; a: u8 if k = 0xff; }`)
    expect run_command("compare layout a b") == trouble("layout:5: 255 doesn't fit in i8")

    write_layout(`root r at 0; record r {; k: u8; a: u8 if k != 0, 255, 256; }`)
    expect run_command("compare layout a b") == trouble("layout:4: 256 doesn't fit in u8")
  })
}

// The file "a\0" fits this with any alignment, since its aligned record is at 0.
fn wide_layout(alignment: Str) -> Text {
  `gaps fill 0;root r at 1;record r {;a: u8 -> s;};record s align N {;v: u8;}`.replace(
    "N",
    alignment,
  )
}

test "both commands refuse a huge alignment, and accept the largest" with scenarios {
  with_tool(() => {
    write_file("a", "a\0")
    write_layout(wide_layout("0x100000000000000"))
    for command in ["normalize layout a --out new", "compare layout a a"] {
      expect run_command(command) == trouble("layout:6: an alignment is at most 16,777,216")
    }

    expect read_file_bytes("new") is none

    write_layout(wide_layout("16777216"))
    expect run_command("compare layout a a").exit_code == 0
    expect run_command("normalize layout a --out new") == CommandResult {}
    expect read_file_bytes("new") == bytes_of("6100")
  })
}

test "whatever fails, an output is whole or missing" with scenarios {
  with_tool(() => check_all_or_nothing("normalize layout a -o a2"))
}

test "two runs can write the same output at once" with scenarios {
  with_tool(() => check_concurrent("normalize layout a -o out", "normalize layout b -o out"))
}

const linked_tables = `root r at 0;record r {;a: u8 name in r.tables[which].data.content`
  + `;b: u8 name in r.tables[which].data.content;which: u8;tables: t[2];}`
  + `;record t {;data: u8 -> d(size);size: u8;};record d(n) {;content: bytes[n];}`

test "which copy of a name a file uses is harmless, and normalize takes the first" with scenarios {
  with_tool(() => {
    write_layout(linked_tables)
    write_file("a", bytes_of("0005 01 0702 090f") + "x\0rela.text\0text\0")
    write_file("b", bytes_of("000a 01 0702 090f") + "x\0rela.text\0text\0")
    expect run_command("compare layout a b") == CommandResult {
      stdout: """
        The files have 24 and 24 bytes, and differ in 1.

        Placement: 1 byte
          1  equal names are shared differently

        The files differ only in harmless ways.

        """,
    }

    expect run_command("normalize layout b --out new") == CommandResult {}
    expect run_command("compare layout a new")
      == CommandResult { stdout: "The files are identical.\n" }
  })
}
