// Lists of words: the built-in one, and the format that it shares with a learner's own.
import unicode
import ./kana { Kana }
import ./word { Unreadable, Word }

// No two of the words have the same signs, so that none counts twice in choosing the next sign.
pub data WordList { words: List<Word> = [], skipped: List<SkippedLine> = [] }
pub data SkippedLine { number: Int, reason: Unreadable }

const line_endings = ascii_set("\r\n")
const quote = `"`

const built_in_text: Str = embed "words.txt"
pub const built_in = parse(built_in_text)

// Each line has a word, and may have its meaning after a space, a tab, a comma or 、.
pub fn parse(text: Str) -> WordList {
  var list = WordList {}, seen = Set<List<Kana>>()

  // Some editors begin with a byte-order mark, or save が as か and a separate pair of ticks.
  composed = unicode.nfc(text.trim_prefix("\u{feff}"))
  for index, raw_line in composed.replace("\r\n", "\n").split_in(line_endings) {
    line = unicode.trim(raw_line)
    if line.is_empty() or line.starts_with("#") { continue }

    word = parse_line(line) catch reason {
      list.skipped.push(SkippedLine { number: index + 1, reason })
      continue
    }

    if seen.add(word.signs) { list.words.push(word) }
  }

  list
}

fn parse_line(line: Str) -> Word {
  if line.starts_with(quote) {
    (glyphs, rest) = cut_quoted(line, can_follow_word) else fail Unreadable.unclosed_quote
    return Word.parse(glyphs, meaning_in(rest))
  }

  (glyphs, rest) = unicode.split_prefix_where(line, char => not can_follow_word(char))
  Word.parse(glyphs, meaning_in(rest))
}

// `rest` is all that follows the word. A CSV reader won't do, since a list that's written by hand
// may have quotes that are part of a meaning.
fn meaning_in(rest: Str) -> Text {
  (gap, written) = unicode.split_prefix_where(rest, can_follow_word)
  is_cell = gap.ends_with(",") or gap.ends_with("、") or gap.ends_with("\t")
  if is_cell and cut_quoted(written, char => char is ',' | '\t') is some((inside, _)) {
    return inside
  }

  unicode.trim_where(written, is_separator)
}

// Returns what's inside the quotes that the text begins with, where "" stands for one, and what
// follows them. Returns none unless they close at its end, or before a character that `can_follow`.
fn cut_quoted(text: Str, can_follow: fn(Char) -> Bool) -> (Text, Str)? {
  var inside = "", rest = try text.strip_prefix(quote)
  loop {
    (part, after) = rest.cut_text(quote)
    inside.add(part)
    rest = try after
    rest = rest.strip_prefix(quote) else break
    inside.add(quote)
  }

  if rest.chars.first() is some(next) and not can_follow(next) { return none }
  (inside, rest)
}

// A whole dictionary may have thousands of skipped lines, so this names only the first few.
pub fn WordList.describe_skipped(self) -> Text {
  if @skipped.is_empty() { return "" }
  reasons = @skipped.first_items(3).map(line => " Line {line.number}: {line.reason}.")
  "Skipped {@skipped.size.with_noun("line", "lines")}.{reasons.join("")}"
}

fn is_separator(char: Char) -> Bool { char.is_space() or char is ',' | '\u{3000}' }

// At the end of a meaning, 、 is punctuation, and is kept.
fn can_follow_word(char: Char) -> Bool { is_separator(char) or char is '、' }
