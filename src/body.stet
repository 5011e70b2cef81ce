// Separates what a juror wrote from the earlier mail that they quoted.
import html

pub data Body { own: Text = "", quoted: Text = "" }

pub fn split(text: Str) -> Body {
  var body = Body {}, follows_attribution = false, rest_is_quoted = false
  for raw_line in text.lines() {
    line = raw_line.trim()
    is_marked = line.starts_with(">")
    is_attribution = line.ends_with("wrote:")

    // Some mail programs don't mark each line, and then nothing shows where the quotation ends.
    if not is_marked
        and not line.is_empty()
        and (follows_attribution or begins_earlier_mail(line)) {
      rest_is_quoted = true
    }

    if not line.is_empty() { follows_attribution = is_attribution and not is_marked }

    if rest_is_quoted or is_marked or is_attribution {
      body.quoted.add("{line}\n")
      body.own.add("\n")  // The juror's sentence doesn't carry on past a quotation.
    } else {
      body.own.add("{line}\n")
    }
  }

  Body { own: body.own.trim(), quoted: body.quoted.trim() }
}

fn begins_earlier_mail(line: Str) -> Bool {
  bare = line.trim_chars(ascii_set("-* ")).lower_ascii()
  bare.starts_with("from:")
    or bare is "original message" | "forwarded message" | "begin forwarded message:"
}

// Returns the text that a page shows, with "> " before each line that's in a blockquote.
pub fn html_to_text(source: Str) -> Text {
  var text = "", quote_depth = 0, is_hidden = false
  for token in html.tokenizer(source) {
    match token {
      :start(tag) => {
        if tag.name == "blockquote" { quote_depth += 1 }
        is_hidden = tag.name is "style" | "script" | "title"
        text.add(if tag.name == "br" { "\n" } else { gap_around(tag.name) })
      }
      :end(name) => {
        if name == "blockquote" and quote_depth > 0 { quote_depth -= 1 }
        is_hidden = false
        text.add(gap_around(name))
      }
      :text(words) => if not is_hidden {
        if quote_depth > 0 and text.ends_with("\n") { text.add("> ") }
        text.add(words.replace("\r", "").replace("\n", " "))
      }
      :comment(_) => {}
    }
  }

  text
}

table gap_around(tag: Str) -> Str {
  "p" or "div" or "blockquote" or "li" or "tr" or "hr" or "h1" or "h2" or "h3" => "\n"
  "td" or "th" => " "
  else         => ""
}
