// Short ways to write the values that many tests need.
import ./catalog { Heading }
import ./library { Builder, Library }
import ./pages { Page }
import ./version { Range, Version }

pub fn version_of(text: Str) -> Version { Version.read(text) else panic("not a version") }

pub fn range_of(from: Str?, to: Str?) -> Range {
  Range { from: from.map(text => version_of(text)), to: to.map(text => version_of(text)) }
}

pub fn page_of(article: Str, version: Str, text: Str) -> Page {
  Page { article, version: version_of(version), title: "", text }
}

pub fn heading_of(article: Str, version: Str) -> Heading {
  Heading { article, version: version_of(version), title: "" }
}

pub fn library_of(pages: [Page]) -> Library {
  var builder = Builder.new()
  for page in pages {
    builder.add(page.article, page.version, page.title, page.text)
  }

  builder.finish()
}
