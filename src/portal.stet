// A portal's pages, weighed by the tuned ranker and indexed for searching.
import ./catalog { Catalog, are_in_page_order }
import ./comparison { Ranked, Verdict }
import ./fast_search { Searcher }
import ./going_on { Listing }
import ./index { Index }
import ./indexing
import ./library { Library }
import ./ranker { Hit, TunedRanker, words_of }
import ./ranking { Query, article_of, is_in_range, version_at }
import ./requests { Request }
import ./timelines { ArticleLine, is_current, is_mark_of }
import ./version { Range }
import ./work { Found, Work, is_work_for }

pub data Savings { pages: Int, pages_scored: Int, blocks: Int, blocks_opened: Int }
pub data FullScan { verdict: Verdict, results: List<Ranked>, took: Duration }

pub data Answer {
  passed_over: ProofOnly<List<Hit>>,  // The results up to the request's bookmark.
  hits: List<Hit>,
  marks: List<ArticleLine?>,  // For each hit that isn't current, its article's last line.
  work: Savings,
  took: Duration,
  full_scan: FullScan?,
}

pub fn Answer.is_mismatch(self) -> Bool { @full_scan?.verdict == :mismatch }

spec fn Answer.is_for(self, index: Index, query: Query) -> Bool {
  done = Work { blocks_opened: @work.blocks_opened, pages_scored: @work.pages_scored }
  Listing { query, passed_over: @passed_over, hits: @hits }.is_right(index)
    and is_work_for(index, query, Found { passed_over: @passed_over, hits: @hits, work: done })
    and @work.pages == index.catalog.entries.size
    and @work.blocks == index.block_count()
}

spec fn are_shown_as(catalog: Catalog, hits: [Hit], results: [Ranked]) -> Bool {
  results.size == hits.size and every rank, hit in hits {
    results[rank].score == hit.score and catalog.is_heading_of(hit.page, results[rank].heading)
  }
}

spec fn are_marks_of(catalog: Catalog, range: Range, hits: [Hit], marks: [ArticleLine?]) -> Bool {
  marks.size == hits.size
    and every rank, hit in hits { is_mark_of(catalog, range, hit.page, marks[rank]) }
}

// It has the pages that the tuned ranker found, and the right verdict on the search's.
spec fn FullScan.is_for(
  self,
  catalog: Catalog,
  scanned: [Hit],
  found: [Ranked],
  left_out: [Ranked],
  top: Int,
) -> Bool {
  are_shown_as(catalog, scanned, @results) and @verdict.is_right(found, @results, left_out, top)
}

pub type Portal { ranker: TunedRanker, index: Index }
  claim are_in_page_order(@index.catalog.entries)

pub fn Portal.of(take library: Library) -> Portal {
  // The index has the library's pages, and the weights that the ranker gave for its passages.
  claim before TunedRanker.of(given, texts) {
    identical(given, library.catalog) and texts == library.passages
  }

  claim if succeeds { identical(result.index.catalog, library.catalog) }
  claim if succeeds {
    indexing.has_rankers_weights(result.index, library.passages.spans)
  }

  (catalog, passages) = library.into_parts()
  spans = copy passages.spans
  ranker = TunedRanker.of(catalog, passages)
  index = indexing.build(catalog, spans, ranker)
  Portal { ranker, index }
}

pub fn Portal.catalog(self) -> read Catalog { @index.catalog }

pub fn Portal.ranked(self, hits: [Hit]) -> List<Ranked> {
  claim are_shown_as(@index.catalog, hits, result)

  hits.map(hit => Ranked { heading: @index.catalog.heading(hit.page), score: hit.score })
}

fn Portal.marks(self, hits: [Hit], range: Range) -> List<ArticleLine?> {
  proved require every hit in hits { is_in_range(@index, range, hit.page) }
  claim are_marks_of(@index.catalog, range, hits, result)

  versions = @index.catalog.versions_in(range)
  chosen: ProofOnly<Range> = proof_only(range)
  hits.map(hit => @index.timelines.mark(@index.catalog, hit.page, versions, chosen))
}

fn Portal.full_scan(self, request: Request, found: [Hit]) -> FullScan {
  start = Clock.monotonic()
  scan = @ranker.full_scan(request.for_full_scan(found.map(hit => hit.page)))
  results = @ranked(scan.hits)
  took = Clock.monotonic() - start
  verdict = comparison.compare(@ranked(found), results, @ranked(scan.left_out), request.top)
  FullScan { verdict, results, took }
}

pub spec fn Portal.can_use(self, searcher: Searcher) -> Bool { searcher.is_for(@index) }

pub fn Portal.searcher(self) -> Searcher { Searcher.new(@index) }

// With `compare`, it runs the tuned ranker's full scan too.
pub fn Portal.answer(self, request: Request, compare: Bool, edit searcher: Searcher) -> Answer {
  proved require searcher.is_for(@index)
  claim searcher.is_for(@index)

  // No article appears twice.
  claim if succeeds {
    result.hits.all_distinct(hit => article_of(@index, hit.page))
  }

  // No page is outside the reader's range.
  claim if succeeds {
    every hit in result.hits {
      version_at(@index, hit.page) is some(version)
        and (if request.range.from is some(from) { from.numbers <= version.numbers })
        and (if request.range.to is some(to) { version.numbers <= to.numbers })
    }
  }

  // A current search shows no page that's superseded or removed.
  claim if succeeds and request.current {
    every hit in result.hits { is_current(@index.catalog, request.range, hit.page) }
  }

  // Every result has a lower score than the bookmark, or else the same score and a later name.
  claim if succeeds and request.after is some(after) {
    every hit in result.hits {
      hit.score < after.score
        or (hit.score == after.score
          and article_of(@index, hit.page) is some(name)
          and name > after.article)
    }
  }

  // Without a bookmark, the list starts at the best result.
  claim if succeeds and request.after is none { result.passed_over.size == 0 }

  // A result is marked just when it isn't current, and then with its article's last line.
  claim if succeeds {
    are_marks_of(@index.catalog, request.range, result.hits, result.marks)
  }

  // The scores are a full scan's, nothing is left out, ties go by name, and the work is as
  // reported.
  claim if succeeds {
    any words_of(text) returned words {
      text == request.query and result.is_for(@index, Query {
        words,
        range: request.range,
        top: request.top,
        current: request.current,
        after: request.after,
      })
    }
  }

  // The work saved is never below 0% or above 100%.
  claim if succeeds {
    0 <= result.work.pages_scored <= result.work.pages
      and 0 <= result.work.blocks_opened <= result.work.blocks
  }

  // Unless the reader says not to, the tuned ranker is asked too, and the two are compared.
  claim if succeeds and compare {
    any TunedRanker.full_scan(_, asked) returned scanned {
      request.is_asked_by(asked, result.hits.map(hit => hit.page))
        and result.full_scan is some(scan)
        and scan.is_for(
          @index.catalog,
          scanned.hits,
          @ranked(result.hits),
          @ranked(scanned.left_out),
          request.top,
        )
        and result.is_mismatch() == (scan.verdict is :mismatch)
    }
  }

  claim if succeeds and not compare { not result.is_mismatch() }

  start = Clock.monotonic()
  query = Query {
    words: words_of(request.query),
    range: request.range,
    top: request.top,
    current: request.current,
    after: request.after,
  }

  found = searcher.best_pages(@index, query)
  proof work.work_is_within_the_index(@index, query, found)
  proof ranking.the_rest_are_past(@index, query, found.passed_over, found.hits)
  took = Clock.monotonic() - start

  full_scan = if compare { @full_scan(request, found.hits) } else { none }
  Answer {
    marks: @marks(found.hits, request.range),
    passed_over: proof_only(found.passed_over),
    hits: take found.hits,
    took,
    full_scan,
    work: Savings {
      pages: @index.page_count(),
      pages_scored: found.work.pages_scored,
      blocks: @index.block_count(),
      blocks_opened: found.work.blocks_opened,
    },
  }
}
