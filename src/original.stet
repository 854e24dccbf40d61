// Checks the search against the original ranker, which is legacy/plain_ranker.py.
//
// It's only worth as much as it's independent, so all that it knows of the pages is what was parsed
// from the file. It sees the search's results just as a reader would.
import json { Json }
import ./catalog { Heading }
import ./comparison { Ranked, Verdict }
import ./library { Page, Removal }
import ./ranker { Hit, TunedPython, OriginalRanker, WholePage, WholeRemoval }
import ./requests { Request }

pub type Original {
  ranker: OriginalRanker,
  headings: List<Heading>,  // In the ranker's order, which isn't the index's.
  positions: Map<Heading, Size>,
}
  claim every heading, page in @positions { @headings.get(page) == heading }
  claim every heading in @headings { @positions.has(heading) }

pub fn Original.of(pages: [Page], removals: [Removal] = []) -> Original {
  // The ranker gets every page whole, and in order.
  claim before OriginalRanker.load(given, _) {
    given.size == pages.size and every at, page in pages {
      given[at].article == page.article
        and given[at].version == page.version.text()
        and given[at].title == page.title
        and given[at].text == page.text
    }
  }

  claim before OriginalRanker.load(_, given) {
    given.size == removals.size and every at, removal in removals {
      given[at].article == removal.article and given[at].version == removal.version.text()
    }
  }

  claim if succeeds {
    result.headings.size == pages.size
      and every at, page in pages { result.headings[at] == page.heading() }
  }

  whole = pages.map(page => WholePage {
    article: page.article,
    version: page.version.text(),
    title: page.title,
    text: page.text,
  })

  removed = removals.map(removal => WholeRemoval {
    article: removal.article,
    version: removal.version.text(),
  })

  ranker = OriginalRanker.load(whole, removed)

  headings =
    pages.map(page => Heading { article: page.article, version: page.version, title: page.title })
  var positions = Map<Heading, Size>()
  for page, heading in headings { positions[heading] = page }

  Original { ranker, headings, positions }
}

pub fn Original.has_pages(self) -> Bool { not @headings.is_empty() }

fn Original.ranked(self, hits: [Hit]) -> List<Ranked> {
  claim result.size == hits.size and every rank, hit in hits {
    result[rank].score == hit.score and @headings.get(hit.page) == result[rank].heading
  }

  hits.map(hit => Ranked { heading: @headings[hit.page], score: hit.score })
}

pub data Checked is Json { verdict: Verdict, scores: List<Int>, original_scores: List<Int> }

pub fn Original.check(self, request: Request, found: [Ranked]) -> Checked {
  // The ranker is asked for the same request, and the verdict is on what it found.
  claim if succeeds {
    any OriginalRanker.full_scan(_, asked) returned scan {
      request.is_asked_by(asked, found.filter_map(ranked => @positions.get(ranked.heading)))
        and result.original_scores == scan.hits.map(hit => hit.score)
        and result.verdict.is_right(found, @ranked(scan.hits), @ranked(scan.left_out), request.top)
    }
  }

  // The scores are the search's, and they only pass if they're the ranker's too.
  claim if succeeds {
    result.scores == found.map(ranked => ranked.score)
      and (result.verdict is :mismatch or result.scores == result.original_scores)
  }

  // Nothing is asked of the tuned ranker.
  claim never uses TunedPython

  // A page that isn't in the file gets no score, so it can't pass.
  shown = found.filter_map(ranked => @positions.get(ranked.heading))
  scan = @ranker.full_scan(request.for_full_scan(shown))
  Checked {
    verdict: comparison.compare(found, @ranked(scan.hits), @ranked(scan.left_out), request.top),
    scores: found.map(ranked => ranked.score),
    original_scores: scan.hits.map(hit => hit.score),
  }
}
