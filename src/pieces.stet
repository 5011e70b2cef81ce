// Splits text into words, numerals and punctuation. It knows nothing of dates.
import unicode

// A divider is a colon, or a dash with a space beside it. It's no piece itself, so it counts as a
// space wherever nobody asks `is_divided`.
pub type Piece { pub readonly kind: Kind, follows_divider: Bool }

// A numeral is digits that may have hyphens, slashes, dots or apostrophes between them. It keeps
// the apostrophe of "'27" too. A gap is a blank line, or the start of a form's field.
pub type Kind = word(Text) | numeral(Text) | mark(Char) | gap

// Whether there's a divider anywhere between the first of these and the last.
pub fn is_divided(run: [Piece]) -> Bool { run[1..].any(piece => piece.follows_divider) }

pub fn word_at(pieces: [Piece], at: Int) -> Str? {
  if pieces.get(at)?.kind is some(:word(word)) { word } else { none }
}

pub fn numeral_at(pieces: [Piece], at: Int) -> Str? {
  if pieces.get(at)?.kind is some(:numeral(numeral)) { numeral } else { none }
}

pub fn has_mark_at(pieces: [Piece], at: Int, mark: Char) -> Bool {
  pieces.get(at)?.kind is some(:mark(found)) and found == mark
}

// Returns the text's groups of digits, in runs that have no word between them. Unlike
// `tokens.read`, it doesn't choose where a number ends, or take the 4 of "1234 5678 4 May" for a
// day.
pub fn digit_runs(text: Str) -> List<List<Text>> {
  var runs = List<List<Text>>(), run = List<Text>()
  for piece in split(text) {
    if piece.kind is :numeral(numeral) {
      for group in numeral.split_in(ascii_set("-/.'")) {
        if not group.is_empty() { run.push(group) }
      }
    } else if piece.kind is :word(_) and not run.is_empty() {
      runs.push(replace(edit run, []))
    }
  }

  runs.push(run)
  runs
}

type Splitter { pieces: List<Piece> = [], follows_divider: Bool = false }

fn Splitter.push(edit self, take kind: Kind) {
  @pieces.push(Piece { kind, follows_divider: @follows_divider })
  @follows_divider = false
}

pub fn split(text: Str) -> List<Piece> {
  var splitter = Splitter {}, follows_colon = false, is_in_form = false
  for line in text.lines() {
    // "I" has its capital in mid-sentence too, so it can't begin a form.
    is_in_form = is_field(line) and (is_in_form or not begins_with_i(line))

    // A paragraph ends a sentence, and so does a form's field, unless a colon led up to them.
    if (line.is_blank() or is_in_form) and not follows_colon { splitter.push(:gap) }
    if not line.is_blank() { follows_colon = line.trim().ends_with(":") }
    splitter.add_line(line)
  }

  splitter.pieces
}

// Whether the line is like "Preferred week: 5 April".
fn is_field(line: Str) -> Bool {
  (label, some(_)) = line.trim().cut(':') else return false
  label.get(0) is some('A'..='Z') and label.words().count() <= 3
}

fn begins_with_i(line: Str) -> Bool {
  line.trim().strip_prefix("I") is some(rest) and rest.get(0) is not some('a'..='z' | 'A'..='Z')
}

fn Splitter.add_line(edit self, line: Str) {
  chars = plain_chars(line)
  var at = 0
  while at < chars.size {
    var run = ""
    if chars[at] is '0'..='9' | '\'' {
      while at < chars.size and continues_numeral(chars[at..]) {
        run.push_char(chars[at])
        at += 1
      }

      @push(:numeral(run))
    } else if unicode.is_letter(chars[at]) {
      while at < chars.size and unicode.is_letter(chars[at]) {
        run.push_char(chars[at].lower_ascii())
        at += 1
      }

      @push(:word(run))
    } else {
      if chars[at] is '.' | '?' | '!' | ';' | ',' | '(' | ')' { @push(:mark(chars[at])) }
      if is_divider(chars, at) { @follows_divider = true }
      at += 1
    }
  }
}

fn is_divider(chars: [Char], at: Int) -> Bool {
  if chars[at] is not '-' | '\u{2014}' | '\u{2015}' | '\u{2212}' { return chars[at] == ':' }
  [at - 1, at + 1].any(beside => chars.get(beside) is some(c) and c.is_space())
}

// Drops each apostrophe, unless it's between digits or just before two.
fn plain_chars(line: Str) -> List<Char> {
  chars = line.char_list().filter_map(c => plain_char(c))
  var kept = List<Char>()
  for at, c in chars {
    if c is not '\'' | '‘' {
      kept.push(c)
    } else if starts_with_two_digits(chars[at + 1..])
        or (kept is [.., '0'..='9'] and chars[at + 1..] is ['0'..='9', ..]) {
      kept.push('\'')
    } else if c == '‘' {
      kept.push(' ')  // It opens a quotation, and so isn't part of a word.
    }
  }

  kept
}

// Drops invisible characters, straightens an apostrophe, and turns each kind of dash into a hyphen.
fn plain_char(c: Char) -> Char? {
  match c {
    '\u{ad}' | '\u{200b}'..='\u{200f}' => none
    '’' => some('\'')
    '\u{2010}'..='\u{2013}' => some('-')
    else => c
  }
}

fn starts_with_two_digits(rest: [Char]) -> Bool {
  rest is ['0'..='9', '0'..='9', ..] and rest is not [_, _, '0'..='9', ..]
}

fn continues_numeral(rest: [Char]) -> Bool {
  rest is ['0'..='9' | '\'', ..] | ['-' | '/' | '.', '0'..='9' | '\'', ..]
}
