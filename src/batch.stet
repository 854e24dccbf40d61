// The batch command's format: a line of JSON for each request, and one for each reply.
import glue { LibraryError }
import json { Json }
import ./comparison { Ranked, Verdict }
import ./lines { cut_line }
import ./portal { Answer, Portal, Request, Savings, default_top }
import ./ranking { Top }
import ./version { Range, Version }

data JsonRequest is Json {
  query: Text,
  from: Version?,
  to: Version?,
  top: Top = default_top,
  compare: Bool = true,
} where not Range { from, to }.is_backwards(), "from is after to"

data JsonResult { article: Text, version: Version, title: Text, score: Int }
data JsonFullScan { verdict: Verdict, scores: List<Int>, microseconds: Int }

data JsonAnswer is Json {
  results: List<JsonResult>,
  work: Savings,
  microseconds: Int,
  full_scan: JsonFullScan?,
}

// This refuses an unknown field, since a misspelled "from" would show pages outside the range.
fn read_request(line: [u8]) -> Request {
  JsonRequest { query, from, to, top, compare } = json.decode_strict<JsonRequest>(line)
  Request { query, range: Range { from, to }, top, compare }
}

fn json_result(ranked: Ranked) -> JsonResult {
  heading = ranked.heading
  JsonResult {
    article: heading.article,
    version: heading.version,
    title: heading.title,
    score: ranked.score,
  }
}

fn answer_line(answer: Answer) -> Text {
  reply = JsonAnswer {
    results: answer.results.map(json_result),
    work: answer.work,
    microseconds: answer.took.micros(),
    full_scan: answer.full_scan.map(scan => JsonFullScan {
      verdict: scan.verdict,
      scores: scan.results.map(ranked => ranked.score),
      microseconds: scan.took.micros(),
    }),
  }

  "{json.encode(reply)}\n"
}

fn error_line(error: json.Error) -> Text { "{json.object().put("error", "{error}").finish()}\n" }

// How much of the input a core takes at a time.
pub const bundle_bytes = 32 * 1024

// A bundle's replies are printed together. Once they reach either of these limits, its other lines
// are put off until then, so that long replies don't pile up and slow ones don't hold others back.
const reply_bytes_held = 1 << 20
const full_scans_held = 2

// What decides a batch's exit code.
pub data Tally { refused: Int = 0, has_mismatch: Bool = false }

pub fn Tally.add(edit self, more: Tally) {
  @refused += more.refused
  if more.has_mismatch { @has_mismatch = true }
}

pub type Ending = finished | put_off(List<u8>) | failed(LibraryError)
pub data Replies { text: Text, tally: Tally, ending: Ending }

pub fn reply_to(portal: Portal, bundle: [u8]) -> Replies {
  var text = "", tally = Tally {}, full_scans = 0, unread = bundle, searcher = portal.searcher()
  while not unread.is_empty() {
    if text.size >= reply_bytes_held or full_scans >= full_scans_held {
      return Replies { text, tally, ending: :put_off(unread) }
    }

    (line, rest) = cut_line(unread)
    unread = rest
    request = read_request(line) catch e {
      tally.refused += 1
      text.add(error_line(e))
      continue
    }

    answer = portal.answer(request, edit searcher) catch e {
      return Replies { text, tally, ending: :failed(e) }
    }

    if request.compare { full_scans += 1 }
    if answer.is_mismatch() { tally.has_mismatch = true }
    text.add(answer_line(answer))
  }

  Replies { text, tally, ending: :finished }
}
