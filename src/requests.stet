// What a reader asks for, and how that's put to a full scan.
import ./bookmark { Bookmark }
import ./ranker { ScanRequest }
import ./ranking { Top }
import ./version { Range }

pub const default_top = 10

// A query's work grows with its length, and a batch's later replies wait for it.
pub type QueryText = Text where it.size <= 4096, "must be at most 4096 bytes"

pub data Request {
  query: QueryText,
  range: Range,
  top: Top,
  current: Bool = false,
  after: Bookmark? = none,
}

// The full scan is given just what the reader asked for, and is told of these pages.
pub spec fn Request.is_asked_by(self, asked: ScanRequest, shown: [Size]) -> Bool {
  asked.query == @query
    and asked.top == @top
    and asked.oldest == @range.from?.text()
    and asked.newest == @range.to?.text()
    and asked.current == @current
    and asked.after == @after
    and asked.shown == shown
}

pub fn Request.for_full_scan(self, take shown: List<Size>) -> ScanRequest {
  claim @is_asked_by(result, shown)

  ScanRequest {
    query: @query,
    top: @top,
    oldest: @range.from?.text(),
    newest: @range.to?.text(),
    current: @current,
    after: @after,
    shown,
  }
}
