// Lists of words: the built-in one, and the format that it shares with a learner's own.
import unicode
import ./word { Unreadable, Word }

// No two of the words have the same signs, so that none counts twice in choosing the next sign.
pub data WordList { words: List<Word> = [], skipped: List<SkippedLine> = [] }
pub data SkippedLine { number: Int, reason: Unreadable }

const line_endings = ascii_set("\r\n")

const built_in_text: Str = embed "words.txt"
pub const built_in = parse(built_in_text)

// Each line has a word, and may have its meaning after a space, a tab or a comma.
pub fn parse(text: Str) -> WordList {
  var list = WordList {}, seen = Set<Text>()

  // Some editors begin with a byte-order mark, or save が as か and a separate pair of ticks.
  composed = unicode.nfc(text.trim_prefix("\u{feff}"))
  for index, raw_line in composed.replace("\r\n", "\n").split_in(line_endings) {
    line = unicode.trim(raw_line)
    if line.is_empty() or line.starts_with("#") { continue }

    (glyphs, rest) = unicode.split_prefix_where(line, char => not is_separator(char))
    if seen.has(glyphs) { continue }

    list.words.push(Word.parse(glyphs, unicode.trim_where(rest, is_separator)) catch reason {
      list.skipped.push(SkippedLine { number: index + 1, reason })
      continue
    })

    _ = seen.add(glyphs)
  }

  list
}

// A whole dictionary may have thousands of skipped lines, so this names only the first few.
pub fn WordList.describe_skipped(self) -> Text {
  if @skipped.is_empty() { return "" }
  reasons = @skipped.first_items(3).map(line => " Line {line.number}: {line.reason}.")
  "Skipped {@skipped.size.with_noun("line", "lines")}.{reasons.join("")}"
}

fn is_separator(char: Char) -> Bool { char.is_space() or char is ',' | '\u{3000}' }
