// The layout that the blackouts and the decisions share: an entry on each line, and # for a
// comment.

pub data Entry { line_number: Int, text: Str }

// Leaves out a byte order mark, the comments and the lines that are then blank.
pub fn read(file: Str) -> List<Entry> {
  var found = List<Entry>()
  for index, line in file.trim_prefix("\u{feff}").lines() {
    (text, _) = line.cut('#')
    if not text.is_blank() { found.push(Entry { line_number: index + 1, text }) }
  }

  found
}

expect read("\u{feff}# 2027\r\n \r\none # two\r\n") == [Entry { line_number: 3, text: "one " }]
