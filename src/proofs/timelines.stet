// What a mark, or the lack of one, says about the lines that were read from the file.
part of timelines

// No page or removal of the article is in the range and later than this version.
spec fn nothing_follows(library: Library, range: Range, article: Text, version: Version) -> Bool {
  (every page in library.pages {
    if page.article == article and range.includes(page.version) {
      page.version.numbers <= version.numbers
    }
  })
    and every removal in library.removals {
      if removal.article == article and range.includes(removal.version) {
        removal.version.numbers <= version.numbers
      }
    }
}

pub proof fn marks_are_true(library: Library, range: Range, page: Size, mark: ArticleLine?) {
  require page < library.pages.size, is_mark_of(library.catalog, range, page, mark)

  spec own = library.pages[page]

  // A reader is never sent to an outdated page without a warning.
  claim if mark is none { nothing_follows(library, range, own.article, own.version) }

  // A warning names a line of that kind, as it was spelled, and that line isn't outdated itself.
  claim if mark is some(last) {
    library.catalog.versions.get(last.version) is some(version)
      and nothing_follows(library, range, own.article, version)
      and if last.is_removal {
        any removal in library.removals {
          removal.article == own.article and removal.version == version
        }
      } else {
        any other in library.pages { other.article == own.article and other.version == version }
      }
  }

  // There's no false alarm.
  claim if range.includes(own.version)
      and nothing_follows(library, range, own.article, own.version) {
    mark is none
  }

  entry = library.catalog.entries[page]
  unfold is_mark_of(library.catalog, range, page, mark)
  same_lines_follow(library, range, entry.article, entry.version)
  if mark is some(last) {
    same_lines_follow(library, range, entry.article, last.version)
  }
}

// The catalog has a later line just when the file does.
proof fn same_lines_follow(library: Library, range: Range, article: u32, version: u32) {
  spec catalog = library.catalog

  require article < catalog.articles.size, version < catalog.versions.size

  claim nothing_follows(library, range, catalog.articles[article], catalog.versions[version])
    == has_none_after(catalog, range, article, version)

  (name, own) = (catalog.articles[article], catalog.versions[version])
  if has_none_after(catalog, range, article, version) {
    prove every at, page in library.pages {
      if page.article == name and range.includes(page.version) {
        page.version.numbers <= own.numbers
      }
    } by {
      prove page.article != name
        or has_line(catalog, article, ArticleLine { version: catalog.entries[at].version })
    }

    prove every removal in catalog.removals {
      if removal.article == article and is_within(catalog, range, removal.version) {
        not is_later(catalog, removal.version, version)
      }
    } by {
      prove has_line(catalog, removal.article, ArticleLine {
        version: removal.version,
        is_removal: true,
      })
    }
  }
}
