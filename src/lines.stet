// Cuts an input into bundles of whole lines, so that each core can work on its own.
import io

pub type Bundles { input: io.Reader, bundle_bytes: Size }

pub fn Bundles.new(take input: io.Reader, bundle_bytes: Size) -> Bundles {
  require bundle_bytes > 0

  Bundles { input, bundle_bytes }
}

// Reads until a whole line is buffered, and returns the size of the next bundle, or 0 at the end.
fn Bundles.fill(edit self) -> Size {
  // A pipe's writer may be waiting for a reply, so only a file is asked for more than has arrived.
  step = if @input.size() is none { 1 } else { @bundle_bytes }
  var searched: Size = 0
  loop {
    end = min(@input.fill(searched + step), searched + @bundle_bytes)
    if end == searched { return end }
    if @input.buffered()[searched..end].find_last('\n') is some(at) { return searched + at + 1 }
    searched = end
  }
}

// A mark with nothing after it still counts as a line.
fn without_byte_order_mark(lines: [u8]) -> [u8] {
  rest = lines.strip_prefix("\u{feff}") else return lines
  if rest.is_empty() { "\n".bytes } else { rest }
}

pub fn Bundles.next(edit self) -> List<u8>? {
  is_first = @input.position() == 0
  size = @fill()
  if size == 0 { return none }

  lines = @input.buffered()[..size]
  bundle = (if is_first { without_byte_order_mark(lines) } else { lines }).list()
  @input.skip(size)
  bundle
}

// Returns the first line, without its LF or CR LF, and the lines after it.
pub fn cut_line(bundle: [u8]) -> ([u8], [u8]) {
  (line, some(rest)) = bundle.cut('\n') else return (bundle, [])
  (line.strip_suffix("\r") else line, rest)
}
