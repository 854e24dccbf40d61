// A portal's pages, weighed by the old ranker and indexed for searching.
import ./catalog { Catalog }
import ./comparison { Ranked, Verdict }
import ./fast_search { Searcher }
import ./index { Index }
import ./indexing
import ./library { Library }
import ./ranker { Hit, Ranker, words_of }
import ./ranking { Query, Top }
import ./version { Range }

pub const default_top = 10

pub data Request { query: Text, range: Range, top: Top, compare: Bool = true }

pub data Savings { pages: Int, pages_scored: Int, blocks: Int, blocks_opened: Int }
pub data FullScan { verdict: Verdict, results: List<Ranked>, took: Duration }
pub data Answer { hits: List<Hit>, work: Savings, took: Duration, full_scan: FullScan? }

pub fn Answer.is_mismatch(self) -> Bool { @full_scan?.verdict == :mismatch }

pub type Portal { ranker: Ranker, index: Index }

pub fn Portal.of(take library: Library) -> Portal {
  (catalog, passages) = library.into_parts()
  spans = copy passages.spans
  ranker = Ranker.of(catalog, passages)
  index = indexing.build(catalog, spans, ranker)
  Portal { ranker, index }
}

pub fn Portal.catalog(self) -> read Catalog { @index.catalog }

pub fn Portal.ranked(self, hits: [Hit]) -> List<Ranked> {
  hits.map(hit => Ranked { heading: @index.catalog.heading(hit.page), score: hit.score })
}

fn Portal.full_scan(self, request: Request, found: [Ranked]) -> FullScan {
  start = Clock.monotonic()
  results = @ranked(@ranker.full_scan(request.query, request.range, request.top))
  took = Clock.monotonic() - start
  FullScan { verdict: comparison.compare(found, results, request.top), results, took }
}

pub fn Portal.searcher(self) -> Searcher { Searcher.new(@index) }

pub fn Portal.answer(self, request: Request, edit searcher: Searcher) -> Answer {
  proved require searcher.is_for(@index)
  claim searcher.is_for(@index)

  // No article appears twice.
  tested claim if succeeds {
    result.hits.all_distinct(hit => @index.catalog.heading(hit.page).article)
  }

  // No page is outside the reader's range.
  tested claim if succeeds {
    every hit in result.hits {
      numbers = @index.catalog.version(hit.page).numbers
      (if request.range.from is some(from) { from.numbers <= numbers })
        and (if request.range.to is some(to) { numbers <= to.numbers })
    }
  }

  start = Clock.monotonic()
  words = words_of(request.query)
  found = searcher.best_pages(@index, Query { words, range: request.range, top: request.top })
  took = Clock.monotonic() - start

  full_scan = if request.compare { @full_scan(request, @ranked(found.hits)) } else { none }
  Answer {
    hits: take found.hits,
    took,
    full_scan,
    work: Savings {
      pages: @index.page_count(),
      pages_scored: found.work.pages_scored,
      blocks: @index.block_count(),
      blocks_opened: found.work.blocks_opened,
    },
  }
}
