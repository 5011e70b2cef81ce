test "marked lines are quoted, wherever the juror's words are" {
  expect split("Above\r\nOn Monday, the court wrote:\r\n\r\n> Which week?\r\nBelow\r\n")
    == Body { own: "Above\n\n\n\nBelow", quoted: "On Monday, the court wrote:\n> Which week?" }
}

test "all that follows the start of an unmarked quotation is quoted" {
  start = each(
    "-----Original Message-----",
    "From: Jury Office",
    "*From:* Jury Office",
    "The court wrote:",
  )
  expect split("Mine\n\n{start}\nTheirs\n\nMore")
    == Body { own: "Mine", quoted: "{start}\nTheirs\n\nMore" }
}

test "HTML is read as it's shown" {
  page = "<style>p \{ top: 18 }</style><p>5<sup>th</sup>\r\nApril &amp; <b>1</b>8<br>Ann</p>"
  expect html_to_text(page) == "\n5th April & 18\nAnn\n"
}

test "a table's cells don't run together" {
  expect html_to_text("<table><tr><td>123456782</td><td>5 April</td></tr></table>").words().list()
    == ["123456782", "5", "April"]
}

test "a blockquote is quoted" {
  page =
    "<div>Mine</div><blockquote><p>Theirs<br>too</p><blockquote>Older</blockquote></blockquote>Ann"
  body = split(html_to_text(page))
  expect body.own.words().list() == ["Mine", "Ann"]
  expect body.quoted == "> Theirs\n> too\n> Older"
}

type Element = p | div | span | b | table_ | tr | td | th | ul | li | h4 | pre | br

fn Element.tag(self) -> Str { @name.trim_suffix("_") }

type Markup = open(Element) | close(Element) | space | line_break | word

fn page_of(markup: [Markup], word: Str) -> Text {
  markup
    .map(item => match item {
      :open(element) => "<{element.tag()}>"
      :close(element) => "</{element.tag()}>"
      :space => " "
      :line_break => "\n"
      :word => "{word} "
    })
    .join("")
}

test "just the words in a blockquote are quoted, whatever the markup" (
  above: List<Markup>,
  inside: List<Markup>,
  below: List<Markup>,
) {
  quotation = "<blockquote>{page_of(inside, "theirs")}</blockquote>"
  body = split(html_to_text("{page_of(above, "mine")}{quotation}{page_of(below, "mine")}"))
  expect body.own.words().list() == (above + below).filter(it => it is :word).map(_ => "mine")
  expect body.quoted.count("theirs") == inside.count(it => it is :word)
}

test "a quotation is found whatever space is around its mark, and whatever shares its line" {
  mark = each(
    ">",
    "From:",
    "De :",
    "Von:",
    "---- Original message ----",
    "-- Forwarded message --",
    "On Monday, the court wrote:",
  )
  space = each("", " ", "\t", "\u{a0}", "\u{202f}")
  gap = if mark == ">" { "" } else { each("", "\n") }
  text = "Mine\n\n{space}{mark}{space}{gap}Theirs"
  expect split(text).own == "Mine"
  expect split(html_to_text("<pre>{text.replace(">", "&gt;")}</pre>")).own == "Mine"
}

// These are from the HTML standard's section on rendering.
const block_elements = """
  address article aside blockquote caption center dd details dir div dl dt fieldset figcaption
  figure footer form h1 h2 h3 h4 h5 h6 header hr legend li main menu nav p pre section summary tr
  """

test "text that's shown apart is read apart, and text that's struck out isn't read" {
  blocks = block_elements.words().list()
  block = blocks[each(0..blocks.size)]
  struck = each("s", "strike", "del")
  page = "1<{block}><{struck}><b>9</b>9</{struck}>2<span>3</span></{block}>4"
  expect html_to_text(page).replace(">", "").words().list() == ["1", "23", "4"]
}
