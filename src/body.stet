// Separates what a juror wrote from the earlier mail that they quoted.
import html
import unicode

pub data Body { own: Text = "", quoted: Text = "" }

pub fn split(text: Str) -> Body {
  var body = Body {}, follows_attribution = false, rest_is_quoted = false
  for raw_line in text.lines() {
    line = raw_line.trim()
    shown = unicode.trim(line)
    is_marked = shown.starts_with(">")
    is_attribution = shown.ends_with("wrote:")

    // Some mail programs don't mark each line, and then nothing shows where the quotation ends.
    if not is_marked
        and not shown.is_empty()
        and (follows_attribution or begins_earlier_mail(shown)) {
      rest_is_quoted = true
    }

    if not shown.is_empty() { follows_attribution = is_attribution and not is_marked }

    if rest_is_quoted or is_marked or is_attribution {
      body.quoted.add("{line}\n")
      body.own.add("\n")  // The juror's sentence doesn't carry on past a quotation.
    } else {
      body.own.add("{line}\n")
    }
  }

  Body { own: body.own.trim(), quoted: body.quoted.trim() }
}

// Some mail programs put the earlier mail's header or text on this same line.
fn begins_earlier_mail(line: Str) -> Bool {
  bare = line.trim_chars(ascii_set("-* ")).lower_ascii()
  (label, value) = bare.cut(':')
  (title, _) = bare.cut('-')
  (value is not none and is_sender_label(unicode.trim(label)))
    or title.trim() is "original message" | "forwarded message" | "begin forwarded message:"
    or (bare.starts_with("on ") and bare.contains("wrote:") and not bare.ends_with("wrote:"))
}

// A juror who writes in English may have a mail program that doesn't.
fn is_sender_label(label: Str) -> Bool {
  label is "from" | "de" | "von" | "van" | "da" | "od" | "fra" | "från"
}

// Returns the text that a page shows, with "> " before each line that's in a blockquote.
pub fn html_to_text(source: Str) -> Text {
  var text = "", quote_depth = 0, is_hidden = false, keeps_lines = false
  var struck_depth = 0
  var starts_line = true  // Nothing but the gaps between cells is on this line yet.
  for token in html.tokenizer(source) {
    match token {
      :start(tag) => {
        if tag.name == "blockquote" { quote_depth += 1 }
        if tag.name == "pre" { keeps_lines = true }
        if strikes_out(tag.name) { struck_depth += 1 }
        is_hidden = tag.name is "style" | "script" | "title"
        text.add(if tag.name == "br" { "\n" } else { gap_around(tag.name) })
      }
      :end(name) => {
        if name == "blockquote" and quote_depth > 0 { quote_depth -= 1 }
        if name == "pre" { keeps_lines = false }
        if strikes_out(name) and struck_depth > 0 { struck_depth -= 1 }
        is_hidden = false
        text.add(gap_around(name))
      }
      :text(words) => if not is_hidden and struck_depth == 0 {
        is_quoted = quote_depth > 0
        if is_quoted and starts_line { text.add("> ") }
        starts_line = false
        line_break: Str = if not keeps_lines { " " } else if is_quoted { "\n> " } else { "\n" }
        text.add(words.replace("\r", "").replace("\n", line_break))
      }
      :comment(_) => {}
    }

    if text.ends_with("\n") { starts_line = true }
  }

  text
}

fn strikes_out(tag: Str) -> Bool { tag is "s" | "strike" | "del" }

table gap_around(tag: Str) -> Str {
  "p" or "div" or "blockquote" or "li" or "tr" or "hr" or "h1" or "h2" or "h3" => "\n"
  "h4" or "h5" or "h6" or "pre" or "dl" or "dt" or "dd" or "caption" or "center" => "\n"
  "address" or "article" or "aside" or "section" or "header" or "footer" or "main" => "\n"
  "nav" or "menu" or "dir" or "details" or "summary" or "figure" or "figcaption" => "\n"
  "form" or "fieldset" or "legend" => "\n"
  "td" or "th"                     => " "
  else                             => ""
}
