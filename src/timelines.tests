import ./helpers { library_of, page_of, range_of, removal_of }

type Small = u8 where it <= 5
data Sample { article: Small, version: Small, is_removal: Bool, has_prefix: Bool }

// Versions go up in fours, so that they'd be in another order as text.
fn Sample.spelling(self) -> Text { "{if @has_prefix { "v" } else { "" }}{4 * @version}" }

test "a page is marked with its article's last line in the range, unless it's that line" (
  samples: List<Sample>,
  to: u8?,
) {
  lines = Map.of(samples, sample => ((sample.article, sample.version), sample)).values()
  catalog = library_of(
    lines
      .filter(line => not line.is_removal)
      .map(line => page_of("{line.article}", line.spelling(), "")),
    lines
      .filter(line => line.is_removal)
      .map(line => removal_of("{line.article}", line.spelling())),
  ).catalog

  timelines = Timelines.of(catalog)
  range = if to is some(end) { range_of(none, "{end % 22}") } else { Range {} }
  in_range = lines.filter(line => to is not some(end) or 4 * line.version <= end % 22)
  for page in 0..catalog.entries.size {
    if not range.has(catalog.version(page)) { continue }

    own = in_range.filter(line => "{line.article}" == catalog.article(page))
    last = own.max_by(line => line.version) else panic("the page is one of them")
    mark = timelines.mark(catalog, page, catalog.versions_in(range), proof_only(range))
    expect (mark is none) == (last.spelling() == catalog.version(page).text())
    if mark is some(line) {
      expect catalog.versions[line.version].text() == last.spelling()
      expect line.is_removal == last.is_removal
    }
  }
}
