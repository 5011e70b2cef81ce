// Finds the greeting that may open a juror's own words, so that a name in it holds no date back.
import unicode

// Returns the same text, except that a greeting is a paragraph of its own, with no punctuation
// that would split it.
pub fn set_apart(own: Str) -> Text {
  (_, shown) = unicode.split_prefix_where(own, c => c.is_space() or unicode.is_default_ignorable(c))
  (line, rest) = shown.cut('\n')
  words = first_words(line)
  if is_greeting(words) { "{words.join(" ")}\n\n{rest else ""}" } else { own }
}

const max_name_words = 4

fn is_greeting(words: [Text]) -> Bool {
  name = match words.map(word => plain(word)) {
    ["dear" | "hi" | "hello", ..] => words[1..]
    ["good", "morning" | "afternoon" | "evening", ..] | ["your", "honor", ..] => words[2..]
    else => return false
  }

  name.size <= max_name_words and name.all(word => is_part_of_name(word))
}

fn is_part_of_name(word: Str) -> Bool {
  word == "of"
    or (word.decode_char(0) is some((initial, _))
      and unicode.is_upper(initial)
      and plain(word) is not "i" | "im" | "id" | "ill" | "ive" | "idve")
}

fn plain(word: Str) -> Text { word.lower_ascii().replace("'", "").replace("-", "") }

// Stops once there are too many for a greeting. "O'Neil", "Ki-moon" and "U.S." are one word each.
fn first_words(line: Str) -> List<Text> {
  var words = List<Text>(), word = "", previous = ' '
  for c in line.chars {
    if unicode.is_default_ignorable(c) { continue }
    if not (c.is_space() or unicode.is_punctuation_or_symbol(c)) {
      word.push_char(c)
    } else if c is '\'' | '’' and unicode.is_letter(previous) {
      word.push('\'')
    } else if c is '-' | '\u{2010}' | '\u{2011}' and unicode.is_letter(previous) {
      word.push('-')
    } else if not (word.is_empty() or (c == '.' and unicode.is_upper(previous))) {
      words.push(replace(edit word, ""))
      if words.size > 2 + max_name_words { break }
    }

    previous = c
  }

  if not word.is_empty() { words.push(word) }
  words
}
