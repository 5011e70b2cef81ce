// What the clerk has decided by hand, and the file that lists it.

pub type Decisions {
  pub readonly dismissed: Set<Text> = Set(),  // the codes of the replies that are dealt with
  pub readonly bad_lines: List<BadLine> = [],
}

pub table Problem | message: Str {
  bad_form        | "expected dismiss CODE"
  bad_code        | "a reply's code is 16 characters, each 0 to 9 or a to f"
}

pub data BadLine { line_number: Int, problem: Problem }

pub BadLine is Shown {
  fn text(self) -> Text { "line {@line_number}: {@problem.message}" }
}

// A # begins a comment. This goes on past a bad line, so that the clerk hears of them all at once.
pub fn parse(text: Str) -> Decisions {
  var decided = Decisions {}
  for index, line in text.trim_prefix("\u{feff}").lines() {
    (entry, _) = line.cut('#')
    if entry.is_blank() { continue }
    decided.add(entry.words().list()) catch problem {
      decided.bad_lines.push(BadLine { line_number: index + 1, problem })
    }
  }

  decided
}

fn Decisions.add(edit self, words: [Str]) {
  ["dismiss", code] = words else fail Problem.bad_form
  @dismissed.add(parse_code(code))
}

// A reply's code is its fingerprint.
fn parse_code(word: Str) -> Text {
  if word.size != 16 or not word.bytes.all(digit => digit is '0'..='9' | 'a'..='f') {
    fail Problem.bad_code
  }

  word
}
