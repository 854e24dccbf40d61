// Versions of the documentation, and the range of them that a reader chooses.

// Whole numbers between dots or dashes, with an optional v in front: 2.10, v3 or 2024-06-20.
pub type Version {
  written: Text,

  // Versions are in the order of these lists. They have no zeros at the end, so 2.0 is the same
  // as 2.
  pub readonly numbers: List<Int>,
}

const separators = ascii_set(".-")

pub Version is Shown, FromText {
  misfit = "must be a version, such as 2.10 or 2024-06-20"

  fn text(self) -> Text { @written }

  fn read(text: Str) -> Version? {
    var numbers = List<Int>()
    for digits in text.trim_prefix("v").split_in(separators) {
      numbers.push(try digits.parse_digits(10))
    }

    while numbers.last() == 0 { _ = numbers.pop() }
    Version { written: text, numbers }
  }
}

// Both ends are included, and one that's none is open.
pub data Range { from: Version? = none, to: Version? = none }

pub spec fn Range.includes(self, version: Version) -> Bool {
  (@from is not some(from) or from.numbers <= version.numbers)
    and (@to is not some(to) or version.numbers <= to.numbers)
}

pub fn Range.has(self, version: Version) -> Bool {
  // A range also lets in everything between its ends, so it can't hide a page.
  claim result == @includes(version)

  if @from is some(from) and version.numbers < from.numbers { return false }
  if @to is some(to) and to.numbers < version.numbers { return false }
  true
}

pub fn Range.is_backwards(self) -> Bool {
  @from is some(from) and @to is some(to) and to.numbers < from.numbers
}
