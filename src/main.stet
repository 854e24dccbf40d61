// The command line: runs the command that it names, and chooses the exit code.
import cli
import cores
import glue { LibraryError }
import io
import system
import ./batch { Mode, Replies, Tally }
import ./bookmark { Bookmark, Name, Score }
import ./lines { Bundles }
import ./loading { BadFile }
import ./portal { Portal }
import ./quoting
import ./ranking { Top }
import ./replies { ReplyWriter }
import ./report
import ./requests { QueryText, Request, default_top }
import ./version { Range, Version }

// Finds a developer portal's best pages without scoring them all. PAGES has a line of JSON for each
// page, with its article, version, title and text. A line with "removed":true in place of the last
// two withdraws an article.
type Command =
  | search(pages: cli.File, words: TypedWords, Search)  // search for some words
  | batch(pages: cli.File)  // answer each line of JSON on standard input
  | check(pages: cli.File)  // compare each answer with the original ranker's

// An argument's bad bytes arrive as escapes, which would cut it into words that nobody asked for.
type TypedWord = Text where system.raw_name_bytes(it).utf8() is not none, "must be UTF-8"

type TypedWords = List<TypedWord> where it.size > 0

// A bookmark as it's written on the command line.
type After { bookmark: Bookmark }

After is Shown, FromText {
  misfit = "must be a score of at least 1, a colon and an article, such as 182:guides/payouts. An article that begins with a quote must be a JSON string"

  fn text(self) -> Text { "{@bookmark.score}:{quoting.shown(@bookmark.article)}" }

  fn read(text: Str) -> After? {
    // An escape would sort in another place than the character that was typed.
    typed = try system.raw_name_bytes(text).into_text()
    (digits, some(article)) = typed.cut(':') else return none
    score = try Score.of(try digits.parse_digits(10))
    After { bookmark: Bookmark { score, article: try Name.of(try quoting.read(article)) } }
  }
}

data Search {
  from: Version?,          // show no version before this one
  to: Version?,            // show no version after this one
  top: Top = default_top,  // how many articles to show
  current: Bool,           // show no page that's superseded or removed in the range
  after: After?,           // go on from just past this result
  no_compare: Bool,        // don't run the old ranker's full scan
} where not Range { from, to }.is_backwards(), "--from is after --to"

Command is cli.Cli

Search is cli.Cli {
  from as "--from VERSION",
  to as "--to VERSION",
  top as "-n --top N",
  after as "--after SCORE:ARTICLE"
}

table Trouble   | exit_code: u8 {
  mismatch      | 1
  bad_input     | 2
  lost_output   | 3
  ranker_failed | 4
}

type Failure { trouble: Trouble, message: Text }

const mismatch = Failure { trouble: :mismatch, message: "the search and the full scan disagree" }

fn print(text: [u8]) {
  io.write_stdout(text) catch e {
    fail Failure { trouble: :lost_output, message: "the output is incomplete: {e}" }
  }
}

fn query_of(words: TypedWords) -> QueryText {
  // A few valid characters arrive as escapes too, which are longer than what was typed.
  typed = system.raw_name_bytes(words.join(" ")).into_text() else panic("each word is UTF-8")
  QueryText.of(typed)
    else fail Failure { trouble: :bad_input, message: "the query must be at most 4096 bytes" }
}

fn run_search(file: cli.File, words: TypedWords, options: Search) {
  range = Range { from: options.from, to: options.to }
  request = Request {
    query: query_of(words),
    range,
    top: options.top,
    current: options.current,
    after: options.after?.bookmark,
  }

  portal = loading.load(file)
  var searcher = portal.searcher()
  answer = portal.answer(request, compare: not options.no_compare, edit searcher)
  print(report.as_text(portal.catalog(), request, portal.ranked(answer.hits), answer))
  if answer.is_mismatch() { fail mismatch }
}

// Prints a bundle's replies, and answers any of its lines that were put off.
fn deliver(portal: Portal, mode: Mode, edit tally: Tally, take replies: Replies) {
  loop {
    print(replies.text)
    tally.add(replies.tally)
    match replies.ending {
      :finished => return
      :failed(error) => fail error
      :put_off(lines) => replies = batch.reply_to(portal, mode, lines)
    }
  }
}

// Replies to the lines in order as they arrive, and carries on past a bad one or a mismatch.
fn reply_to_input(portal: Portal, mode: Mode, take input: io.Reader) {
  (tally, _) = cores.fold_stream(
    Bundles.new(input, batch.bundle_bytes),
    Bundles.next,
    :in_order,
    Tally {},
    lines => batch.reply_to(portal, mode, lines),
    (edit so_far, take replies) => deliver(portal, mode, edit so_far, replies),
  ) catch io.Error(e) {
    fail Failure { trouble: :bad_input, message: "{e}" }
  }

  if tally.has_mismatch { fail mismatch }
  if tally.refused > 0 {
    fail Failure {
      trouble: :bad_input,
      message: "refused {tally.refused.with_noun("request", "requests")}",
    }
  }
}

fn run_batch(file: cli.File) {
  portal = loading.load(file)
  reply_to_input(portal, :answer(ReplyWriter.new(portal.catalog())), io.stdin())
}

table missing_for_check(has_pages: Bool, has_requests: Bool) -> Str? {
  true  | true  => none
  true  | false => "no requests"
  false | true  => "no pages"
  false | false => "no pages and no requests"
}

fn run_check(file: cli.File) {
  (portal, original) = loading.load_with_original(file)

  // Any input has a line, which is either compared or refused.
  var input = io.stdin()
  arrived = input.fill(1) catch e { fail Failure { trouble: :bad_input, message: "{e}" } }
  if missing_for_check(original.has_pages(), arrived > 0) is some(missing) {
    fail Failure { trouble: :bad_input, message: "nothing to check: there are {missing}" }
  }

  reply_to_input(portal, :check(take original), input)
}

fn run(command: Command) {
  match command {
    :search(file, words, options) => run_search(file, words, options)
    :batch(file) => run_batch(file)
    :check(file) => run_check(file)
  } catch e {
    fail match e {
      Failure(failure) => failure
      BadFile(bad) => Failure { trouble: :bad_input, message: bad.message }
      LibraryError(error) => Failure {
        trouble: :ranker_failed,
        message: "the old ranker failed: {error.message}",
      }
    }
  }
}

fn main() -> u8 {
  command = cli.read<Command>("top-results") catch e { return cli.report(e) }
  run(command) catch e {
    return io.report(e.trouble.exit_code, "top-results: {system.unquoted_line(e.message)}")
  }

  0
}
