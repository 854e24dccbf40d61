// Loads a portal from its file of pages.
import cli
import cores
import io
import system
import ./library { Page, Removal }
import ./lines { Bundles }
import ./original { Original }
import ./pages { BadLine, ParsedLine, Reader }
import ./portal { Portal }
import ./report

// The file can't be read, has a bad line, or changed while it was being read.
pub data BadFile { message: Text }

// This goes by the open file and not by its name, so a new one can be renamed into place meanwhile.
fn refuse_if_changed(file: io.File, before: system.Stat) {
  now = file.stat()
  if before.kind is :file and (now.size, now.modified) != (before.size, before.modified) {
    fail file.error(:changed)
  }
}

// Parses the lines on every core, and adds them to `reader` in the file's order.
fn read_lines<R: Owned>(
  path: Path,
  take reader: R,
  add: concurrent fn(edit R, ParsedLine) fails BadLine,
) -> R {
  file = io.open(path)
  before = file.stat()
  (filled, _) = cores.fold_stream(
    Bundles.new(file.reader(), pages.bundle_bytes),
    Bundles.next,
    :in_order,
    reader,
    bundle => pages.parse(bundle),
    (edit so_far, take lines) => {
      for line in lines { add(edit so_far, line) }
    },
  ) catch e {
    refuse_if_changed(file, before)  // A line that the change tore isn't to blame.
    fail e
  }

  refuse_if_changed(file, before)
  filled
}

fn read_file<R: Owned>(
  file: cli.File,
  take reader: R,
  add: concurrent fn(edit R, ParsedLine) fails BadLine,
) -> R {
  read_lines(file.path(), reader, add) catch e {
    message = match e {
      io.Error { reason: :changed, .. } => "{file.text()}: changed while it was being read"
      io.Error(reason) => "{reason}"
      BadLine(line) => "{file.text()}: {line}"
    }

    fail BadFile { message }
  }
}

// Warns of removals that have no page, and then weighs and indexes the pages.
fn warn_and_index(file: cli.File, take reader: Reader) -> Portal {
  for warning in report.stray_warnings(reader.strays()) {
    Log.line("top-results: warning: {system.unquoted_line("{file.text()}: {warning}")}")
  }

  Portal.of(reader.finish())
}

pub fn load(file: cli.File) -> Portal {
  warn_and_index(file, read_file(file, Reader.new(), Reader.add))
}

// A reader that also keeps each line whole, in the file's order.
data WholeReader { reader: Reader, pages: List<Page> = [], removals: List<Removal> = [] }

fn WholeReader.add(edit self, line: ParsedLine) {
  @reader.add(line)
  if line is :page(page) { @pages.push(page) }
  if line is :removal(removal) { @removals.push(removal) }
}

// Gives the same lines to the portal and to the original ranker, by reading the file once.
pub fn load_with_original(file: cli.File) -> (Portal, Original) {
  var whole = read_file(file, WholeReader { reader: Reader.new() }, WholeReader.add)
  portal = warn_and_index(file, take whole.reader)
  (portal, Original.of(whole.pages, whole.removals))
}
