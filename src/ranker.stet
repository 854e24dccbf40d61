// The old ranker, which is legacy/old_ranker.py. ranker.py answers this port by calling it.
import glue { LibraryError }
import ./pages { Page }
import ./version { Range }

// How much a word adds to a page's score. The old ranker's formula keeps it under 10,000.
pub type Weight = u16

// `page` is a position in the list of pages that the ranker was given.
pub data Hit { page: Size, score: Int }

pub data OldPage { article: Text, version: Text, title: Text, text: Text }

pub foreign type Ranker

pub port OldRanker {
  // Splits and weighs every page.
  Ranker.load(pages: [OldPage]) -> Ranker fails LibraryError

  Ranker.weights(self, page: Size) readonly -> Map<Text, Weight> fails LibraryError

  Ranker.query_words(query: Str) readonly -> List<Text> fails LibraryError

  Ranker.search(self, query: Str, top: Int, oldest: Text?, newest: Text?) readonly -> List<Hit>
    fails LibraryError
}

pub fn Ranker.of(pages: [Page]) -> Ranker {
  Ranker.load(pages.map(page => OldPage {
    article: page.article,
    version: page.version.text(),
    title: page.title,
    text: page.text,
  }))
}

// Versions go to Python as they were written, so the full scan shares none of version.stet's logic.
pub fn Ranker.full_scan(self, query: Str, range: Range, top: Int) -> List<Hit> {
  @search(query, top, range.from?.text(), range.to?.text())
}
