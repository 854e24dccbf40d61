// Answers the requests of the batch and check commands, which are a line of JSON each.
import glue { LibraryError }
import json { Json }
import ./bookmark { Bookmark }
import ./comparison { Verdict }
import ./fast_search { Searcher }
import ./lines { cut_line }
import ./original { Original }
import ./portal { Portal }
import ./ranking { Top }
import ./replies { ReplyWriter }
import ./requests { QueryText, Request, default_top }
import ./version { Range, Version }

data JsonRequest is Json {
  query: QueryText,
  from: Version?,
  to: Version?,
  top: Top = default_top,
  current: Bool = false,
  after: Bookmark?,
  compare: Bool = true,
} where not Range { from, to }.is_backwards(), "from is after to"

// What a line asks for.
data Asked { request: Request, compare: Bool }

// This refuses an unknown field, since a misspelled "from" would show pages outside the range.
fn read_request(line: [u8]) -> Asked {
  JsonRequest { query, from, to, top, current, after, compare } =
    json.decode_strict<JsonRequest>(line)
  Asked { request: Request { query, range: Range { from, to }, top, current, after }, compare }
}

fn error_line(error: json.Error) -> Text {
  // The usual message hides some paths, and one about `after` has to name it.
  message = if error.path.starts_with("after.") { error.public_message() } else { "{error}" }
  "{json.object().put("error", message).finish()}\n"
}

// How much of the input a core takes at a time.
pub const bundle_bytes = 32 * 1024

// A bundle's replies are printed together. Once they reach either of these limits, its other lines
// are put off until then, so that long replies don't pile up and slow ones don't hold others back.
const reply_bytes_held = 1 << 20
const full_scans_held = 2

// What decides a batch's exit code.
pub data Tally { refused: Int = 0, has_mismatch: Bool = false }

pub fn Tally.add(edit self, more: Tally) {
  @refused += more.refused
  if more.has_mismatch { @has_mismatch = true }
}

pub type Ending = finished | put_off(List<u8>) | failed(LibraryError)
pub data Replies { text: List<u8>, tally: Tally, ending: Ending }

// What a request's reply has.
pub type Mode =
  | answer(ReplyWriter)  // The search's answer.
  | check(Original)      // How that compares with the original ranker.

// Adds a request's reply to `text`. Returns the verdict, if a full scan was run.
fn Mode.add_reply(
  self,
  portal: Portal,
  asked: Asked,
  edit searcher: Searcher,
  edit text: List<u8>,
) -> Verdict? {
  proved require portal.can_use(searcher)
  claim portal.can_use(searcher)

  match self {
    :answer(writer) => {
      answer = portal.answer(asked.request, asked.compare, edit searcher)
      writer.add_line(answer, edit text)
      answer.full_scan?.verdict
    }
    :check(original) => {
      // The original ranker's full scan takes the place of the tuned one's.
      answer = portal.answer(asked.request, compare: false, edit searcher)
      checked = original.check(asked.request, portal.ranked(answer.hits))
      text.extend("{json.encode(checked)}\n")
      checked.verdict
    }
  }
}

pub fn reply_to(portal: Portal, mode: Mode, bundle: [u8]) -> Replies {
  claim every Portal.answer(_, _, _, _) returned answer {
    not answer.is_mismatch() or result.tally.has_mismatch
  }

  claim every Original.check(_, _, _) returned checked {
    checked.verdict is not :mismatch or result.tally.has_mismatch
  }

  // What's checked is the search's answer to that request, and no answer goes unchecked.
  claim before Original.check(_, request, found) {
    last Portal.answer(_, asked, _, _) returned answer
      and asked == request
      and found == portal.ranked(answer.hits)
  }

  claim if mode is :check(_) and result.ending is not :failed(_) {
    Original.check.calls.size == Portal.answer.calls.size
  }

  var text = List<u8>()
  var tally = Tally {}
  var full_scans = 0
  var unread = bundle
  var searcher = portal.searcher()
  while not unread.is_empty() {
    if text.size >= reply_bytes_held or full_scans >= full_scans_held {
      return Replies { text, tally, ending: :put_off(unread) }
    }

    (line, rest) = cut_line(unread)
    unread = rest
    asked = read_request(line) catch e {
      tally.refused += 1
      text.extend(error_line(e))
      continue
    }

    verdict = mode.add_reply(portal, asked, edit searcher, edit text) catch e {
      return Replies { text, tally, ending: :failed(e) }
    }

    if verdict is not none { full_scans += 1 }
    if verdict is some(:mismatch) { tally.has_mismatch = true }
  }

  Replies { text, tally, ending: :finished }
}
