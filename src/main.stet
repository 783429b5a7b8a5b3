// The command line, and all reading and writing of files.
import cli
import io
import system
import ./arrangement { NoRoom }
import ./comparison
import ./document { Document, hex_offset }
import ./layout { Layout }
import ./layout_parser
import ./normal_form { Unexplained }
import ./reader { Misfit }
import ./report

// Explains why two builds of an offset-linked file differ.
type Command =
  | compare(layout: cli.File, first: cli.File, second: cli.File, Compare)  // list the causes
  | normalize(layout: cli.File, files: Inputs, Normalize)  // rewrite in a standard arrangement

data Compare {
  all: Bool,  // list every cause, and not just the largest of each kind
}

type Inputs = List<cli.File> where it.size > 0

data Normalize {
  out: List<cli.File>,  // where to write a file: give one for each, in the same order
}

Command is cli.Cli
Normalize is cli.Cli { out as "-o --out FILE" }

// The command couldn't do its job.
data Trouble { message: Text }

// Nothing else writes, so the claims on `normalize_files` cover every save.
claim never uses files except [files.read, normalize_files]

fn main() -> u8 {
  command = cli.read<Command>("unequal") catch e { return cli.report(e) }
  run(command) catch e {
    message: Text = match e {
      Trouble(trouble) => trouble.message
      io.Error(error) => "{error.unquoted()}"
    }

    io.report(2, "unequal: {system.unquoted_line(message)}")
  }
}

fn run(command: Command) -> u8 {
  match command {
    :compare(layout, first, second, options) => compare_files(layout, first, second, options.all)
    :normalize(layout, files, options) => {
      normalize_files(layout, files, options.out)
      0
    }
  }
}

fn read_layout(file: cli.File) -> Layout {
  text = io.read_text(file.path())
  layout_parser.parse(text) catch e {
    place = if e.line is some(line) { ":{line}" } else { "" }
    fail Trouble { message: "{file.text()}{place}: {e.message}" }
  }
}

fn compare_files(
  layout_file: cli.File,
  first: cli.File,
  second: cli.File,
  is_complete: Bool,
) -> u8 {
  claim never uses files except [files.read]

  layout = read_layout(layout_file)
  (before_bytes, after_bytes) = (io.read(first.path()), io.read(second.path()))
  before = read_document(layout, before_bytes, first)
  after = read_document(layout, after_bytes, second)
  outcome = comparison.compare(before, after)
  io.with_stdout(add => add(report.text(before, after, outcome, is_complete)))
  outcome.verdict.exit_code
}

fn read_document(layout: Layout, bytes: [u8], file: cli.File) -> Document {
  reader.read(layout, bytes) catch e { fail Trouble { message: "{file.text()}: {e.message}" } }
}

// Nothing is written unless every file can be normalized.
fn normalize_files(layout_file: cli.File, files: [cli.File], outputs: [cli.File]) {
  // It saves only to a path that the system has said is neither the layout nor any of the files.
  claim never uses files except [files.read, io.save]
  claim before io.save(saved) {
    is_apart_from(saved, layout_file) and every file in files { is_apart_from(saved, file) }
  }

  // Each output gets what its own file normalized to.
  claim before io.save(saved, bytes) {
    any index, output in outputs {
      identical(saved, output.path())
        and files.get(index) is some(input)
        and normalize_file(file: input) returned bytes
    }
  }

  if outputs.size != files.size { fail Trouble { message: "give one --out for each file" } }
  check_outputs(outputs, identify_inputs(layout_file, files))

  layout = read_layout(layout_file)
  var results = List<List<u8>>()
  for done, file in files {
    invariant results.size == done
    invariant every index, bytes in results {
      files.get(index) is some(input) and normalize_file(file: input) returned bytes
    }

    results.push(normalize_file(layout, file))
  }

  // Normalizing can take a while, and a name may have been pointed at an input since.
  inputs = identify_inputs(layout_file, files)
  var written = Set<Identity>()
  for index, output in outputs {
    // Two names for a file that didn't exist can only be told apart now that it does.
    check_output(output, inputs, written)
    io.save(output.path(), results[index])
    add_identity(edit written, output)
  }
}

// A device and an inode, which are the same for every name and link that leads to one file.
type Identity = (Int, Int)

// It's none for a missing file.
fn identify(path: Path) -> Identity? {
  claim if succeeds {
    last io.stat(asked) returned stat
      and identical(asked, path)
      and result == stat.map(found => (found.device, found.inode))
  }

  stat = try io.stat(path)
  (stat.device, stat.inode)
}

// Returns whether the system has said that nothing is at the path, or something other than `file`.
spec fn is_apart_from(path: Path, file: cli.File) -> Bool {
  any identify(one) returned here {
    identical(one, path) and any identify(other) returned there {
      identical(other, file.path()) and (here is none or here != there)
    }
  }
}

spec fn is_among(file: cli.File, identities: Set<Identity>) -> Bool {
  any identify(path) returned found {
    identical(path, file.path()) and if found is some(identity) { identities.has(identity) }
  }
}

fn identify_inputs(layout_file: cli.File, files: [cli.File]) -> Set<Identity> {
  claim if succeeds {
    is_among(layout_file, result) and every file in files { is_among(file, result) }
  }

  var inputs = Set<Identity>()
  add_identity(edit inputs, layout_file)
  for done, file in files {
    invariant every index in 0..done { is_among(files[index], inputs) }

    add_identity(edit inputs, file)
  }

  inputs
}

fn add_identity(edit identities: Set<Identity>, file: cli.File) {
  if identify(file.path()) is some(identity) { identities.add(identity) }
}

fn check_output(output: cli.File, inputs: Set<Identity>, earlier: Set<Identity>) {
  identity = identify(output.path()) else return
  if inputs.has(identity) {
    fail Trouble { message: "{output.text()} is an input, so it won't be overwritten" }
  }

  if earlier.has(identity) { fail named_twice(output) }
}

fn named_twice(output: cli.File) -> Trouble {
  Trouble { message: "{output.text()} is named as two outputs" }
}

fn check_outputs(outputs: [cli.File], inputs: Set<Identity>) {
  var names = Set<Text>(), earlier = Set<Identity>()
  for output in outputs {
    check_output(output, inputs, earlier)
    if names.has(output.text()) { fail named_twice(output) }
    names.add(output.text())
    add_identity(edit earlier, output)
  }
}

fn normalize_file(layout: Layout, file: cli.File) -> List<u8> {
  bytes = io.read(file.path())
  normal_form.normalize(layout, bytes) catch e {
    problem: Text = match e {
      Misfit(misfit) => misfit.message
      Unexplained(bytes_left) => {
        span = bytes_left.first
        "the layout doesn't explain {span.size().with_noun("byte")} at {hex_offset(span.start)}"
      }
      NoRoom(need) =>
        "in the standard arrangement, {layout.field_name(need.field)} can't hold {need.value}"
    }

    fail Trouble { message: "{file.text()}: {problem}" }
  }
}
