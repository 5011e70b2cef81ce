test "marked lines are quoted, wherever the juror's words are" {
  expect split("Above\r\nOn Monday, the court wrote:\r\n\r\n> Which week?\r\nBelow\r\n")
    == Body { own: "Above\n\n\n\nBelow", quoted: "On Monday, the court wrote:\n> Which week?" }
}

test "all that follows the start of an unmarked quotation is quoted" {
  start = each(
    "-----Original Message-----",
    "From: Jury Office",
    "*From:* Jury Office",
    "The court wrote:",
  )
  expect split("Mine\n\n{start}\nTheirs\n\nMore")
    == Body { own: "Mine", quoted: "{start}\nTheirs\n\nMore" }
}

test "HTML is read as it's shown" {
  page = "<style>p \{ top: 18 }</style><p>5<sup>th</sup>\r\nApril &amp; <b>1</b>8<br>Ann</p>"
  expect html_to_text(page) == "\n5th April & 18\nAnn\n"
}

test "a table's cells don't run together" {
  expect html_to_text("<table><tr><td>123456782</td><td>5 April</td></tr></table>").words().list()
    == ["123456782", "5", "April"]
}

test "a blockquote is quoted" {
  page =
    "<div>Mine</div><blockquote><p>Theirs<br>too</p><blockquote>Older</blockquote></blockquote>Ann"
  body = split(html_to_text(page))
  expect body.own.words().list() == ["Mine", "Ann"]
  expect body.quoted == "> Theirs\n> too\n> Older"
}
