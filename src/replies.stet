// Writes the batch command's line of JSON for an answer.
import json { Json }
import ./catalog { Catalog }
import ./comparison { Verdict }
import ./portal { Answer }
import ./version { Version }

// Many short texts, end to end, so that they take few lines of the cache.
type Snippets { bytes: List<u8> = [], starts: List<Size> = [0] }

fn Snippets.of<T>(items: [T], write: fn(T) -> Text) -> Snippets {
  var snippets = Snippets {}
  for item in items {
    snippets.bytes.extend(write(item))
    snippets.starts.push(snippets.bytes.size)
  }

  snippets
}

inline fn Snippets.get(self, at: Size) -> [u8] { @bytes[@starts[at]..@starts[at + 1]] }

// Each of a catalog's articles, versions and titles is escaped once, along with the JSON around it.
pub type ReplyWriter {
  catalog: read Catalog,
  articles: Snippets,
  versions: Snippets,
  titles: Snippets,
  superseded_by: Snippets,
  removed_in: Snippets,
}

fn marks(name: Str, versions: [Version]) -> Snippets {
  Snippets.of(versions, version => ",{json.quote(name)}:{json.quote(version.text())}")
}

pub fn ReplyWriter.new(catalog: read Catalog) -> ReplyWriter {
  ReplyWriter {
    catalog,
    articles: Snippets.of(
      catalog.articles,
      name => `{"article":` + json.quote(name) + `,"version":`,
    ),
    versions: Snippets.of(catalog.versions, version => json.quote(version.text()) + `,"title":`),
    titles: Snippets.of(catalog.titles, title => json.quote(title) + `,"score":`),
    superseded_by: marks("superseded_by", catalog.versions),
    removed_in: marks("removed_in", catalog.versions),
  }
}

data JsonFullScan is Json { verdict: Verdict, scores: List<Int>, microseconds: Int }

inline fn add_number(edit out: List<u8>, before: Str, number: Int) {
  out.extend(before)
  out.extend_number(number, 10)
}

pub fn ReplyWriter.add_line(self, answer: Answer, edit out: List<u8>) {
  out.extend(`{"results":[`)
  for rank, hit in answer.hits {
    entry = @catalog.entries[hit.page]
    if rank > 0 { out.push(',') }
    out.extend(@articles.get(entry.article))
    out.extend(@versions.get(entry.version))
    out.extend(@titles.get(entry.title))
    out.extend_number(hit.score, 10)
    if answer.marks[rank] is some(last) {
      out.extend(
        if last.is_removal {
          @removed_in.get(last.version)
        } else {
          @superseded_by.get(last.version)
        }
      )
    }

    out.push('}')
  }

  add_number(edit out, `],"work":{"pages":`, answer.work.pages)
  add_number(edit out, `,"pages_scored":`, answer.work.pages_scored)
  add_number(edit out, `,"blocks":`, answer.work.blocks)
  add_number(edit out, `,"blocks_opened":`, answer.work.blocks_opened)
  add_number(edit out, `},"microseconds":`, answer.took.micros())
  if answer.full_scan is some(scan) {
    scores = scan.results.map(ranked => ranked.score)
    out.extend(`,"full_scan":`)
    out.extend(json.encode(JsonFullScan {
      verdict: scan.verdict,
      scores,
      microseconds: scan.took.micros(),
    }))
  }

  out.extend("}\n")
}
