// The batch command's format: a line of JSON for each request, and one for each reply.
import json { Json }
import ./comparison { Ranked, Verdict }
import ./portal { Answer, Request, Savings, default_top }
import ./ranking { Top }
import ./version { Range, Version }

data JsonRequest is Json {
  query: Text,
  from: Version?,
  to: Version?,
  top: Top = default_top,
  compare: Bool = true,
} where not Range { from, to }.is_backwards(), "from is after to"

data JsonResult { article: Text, version: Version, title: Text, score: Int }
data JsonFullScan { verdict: Verdict, scores: List<Int>, microseconds: Int }

data JsonAnswer is Json {
  results: List<JsonResult>,
  work: Savings,
  microseconds: Int,
  full_scan: JsonFullScan?,
}

// This refuses an unknown field, since a misspelled "from" would show pages outside the range.
pub fn read_request(line: [u8]) -> Request {
  JsonRequest { query, from, to, top, compare } = json.decode_strict<JsonRequest>(line)
  Request { query, range: Range { from, to }, top, compare }
}

fn json_result(ranked: Ranked) -> JsonResult {
  heading = ranked.heading
  JsonResult {
    article: heading.article,
    version: heading.version,
    title: heading.title,
    score: ranked.score,
  }
}

pub fn answer_line(answer: Answer) -> Text {
  reply = JsonAnswer {
    results: answer.results.map(json_result),
    work: answer.work,
    microseconds: answer.took.micros(),
    full_scan: answer.full_scan.map(scan => JsonFullScan {
      verdict: scan.verdict,
      scores: scan.results.map(ranked => ranked.score),
      microseconds: scan.took.micros(),
    }),
  }

  "{json.encode(reply)}\n"
}

pub fn error_line(error: json.Error) -> Text {
  "{json.object().put("error", "{error}").finish()}\n"
}
