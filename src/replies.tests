import ./comparison { Ranked }
import ./helpers { heading_of, library_of, page_of }
import ./portal { FullScan, Savings }
import ./ranker { Hit }

test "an answer is one line" {
  results: List<Ranked> = [Ranked { heading: heading_of("a\nb", "v2.0"), score: 7 }]
  answer = Answer {
    passed_over: proof_only([]),
    hits: [Hit { page: 0, score: 7 }],
    marks: [none],
    work: Savings { pages: 40, pages_scored: 9, blocks: 3, blocks_opened: 1 },
    took: 20us,
    full_scan: FullScan { verdict: :identical, results, took: 3ms },
  }

  library = library_of([page_of("a\nb", "v2.0", "")])
  var line = List<u8>()
  ReplyWriter.new(library.catalog).add_line(answer, edit line)
  expect line.utf8_lossy()
    == `{"results":[{"article":"a\nb","version":"v2.0","title":"","score":7}],`
      + `"work":{"pages":40,"pages_scored":9,"blocks":3,"blocks_opened":1},"microseconds":20,`
      + `"full_scan":{"verdict":"identical","scores":[7],"microseconds":3000}}`
      + "\n"
}
