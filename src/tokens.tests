import time

// Shows a date as year:month/day, with each of its readings.
fn shown(text: Str) -> Text {
  read(text)
    .map(token => match token {
      :word(word) => "{word}"
      :number(number) => "#{number.digits}"
      :date(date) =>
        "{date.year else 0}:" + date.readings.map(it => "{it.month}/{it.day}").join("|")
      :pause => ","
      :stop => "."
    })
    .join(" ")
}

test "words and numbers" {
  expect shown("I can’t, Noël! J-1234\u{2011}5678-2/18") == "i cant , noël . j #123456782 #18"
  expect shown(each("summons no. 18", "summons No 18", "summons\u{a0}#18")) == "summons #18"
  expect shown("No. 5 April") == "no . 0:4/5"
  expect shown("no 19/4") == "no 0:4/19"
}

test "a date with its year" {
  written = each(
    "2027-04-19",
    "2027/4/19",
    "4/19/2027",
    "19.04.2027",
    "19/4/27",
    "19 April 2027",
    "19-Apr-2027",
    "19th of april, 2027",
    "April 19, 2027",
    "Apr. 19th 2027",
    "APRIL\n19\n2027",
  )
  expect shown(written) == "2027:4/19"
}

test "a date without its year" {
  expect shown(each("Sept 13", "13 Sep", "9/13", "September the 13th")) == "0:9/13"
  expect shown("April 5, 1234 5678 2") == "0:4/5 , #1234 #5678 #2"
}

test "a date that can be read two ways keeps both" {
  expect shown("4/5/2027") == "2027:4/5|5/4"
  expect shown("5/5/2027") == "2027:5/5"
}

test "what isn't a date" {
  expect shown("29-2 April") == "#292 april"
  expect shown("April 2027") == "april #2027"
  expect shown("1234-05-06 12-03-45 13/13/2027") == "#12340506 #120345 #13 #13 #2027"
  expect shown("in March. 5 April") == "in march . 0:4/5"
}

test "a paragraph or a field ends a sentence, but a wrapped line doesn't" {
  expect shown("one\ntwo\n\nthree\nWeek: four") == "one two . three . week four"
  expect shown("not these:\n\nWeek: four") == "not these week four"
}

test "any text can be read" (text: Text) { _ = read(text) }

type Day = Int where 1 <= it <= 31
type Month = Int where 0 <= it <= 11
type TwoDigits = Int where 0 <= it <= 99
type Year = Int where 1900 <= it <= 2099

fn dates_in(text: Str) -> List<WrittenDate> {
  read(text).filter_map(token => if token is :date(date) { some(date) } else { none })
}

test "nothing after the end of a sentence is part of a date in it" (
  day: Day,
  month: Month,
  digits: TwoDigits,
  year: Year,
) {
  name = time.month_names[month]
  short_name = "{name[..3]}"
  for number in ["{day}", digits.zero_pad(2), "{year}"] {
    for written in [
      "{name}",
      "{day} {name}",
      "{day}th of {name}",
      "{name} {day}",
      "{short_name}. {day}th",
    ] {
      if written.starts_with("May.") { continue }  // That's the whole name.
      for end in [". ", ".\n", "\n\n"] {
        expect dates_in("{written}{end}{number} Elm Street") == dates_in(written)
      }
    }

    for written in [short_name, "{day} {short_name}"] {
      expect dates_in("{written}\n\n{number} Elm Street") == dates_in(written)
    }
  }
}

test "neither an abbreviation's full stop nor a line break ends a date" (day: Day, year: Year) {
  for written in ["{day} Apr. {year}", "Apr.\n{day},\n{year}", "{day}\nApril\n{year}"] {
    expect shown(written) == "{year}:4/{day}"
  }
}

test "two digits after an apostrophe are never a day" (day: Day, month: Month) {
  name = time.month_names[month]
  for apostrophe in ["'", "’", "‘"] {
    digits = "{apostrophe}{day.zero_pad(2)}"
    for written in [
      "{name} {digits}",
      "{name}{digits}",
      "{name[..3]}. {digits}",
      "{name} the {digits}",
      "{digits} {name}",
      "{month + 1}/{digits}",
    ] {
      expect dates_in(written) == []
    }

    // They can still be a year or a month.
    for more in ["", " or so", " May I"] {
      expect dates_in("5 {name} {digits}{more}").map(date => date.short_year) == [some(day)]
    }

    expect shown("19/4/{digits}") == "{2000 + day}:4/19"
    expect shown("{apostrophe}04/19/2027{apostrophe}") == "2027:4/19"
    expect shown("{apostrophe}5 April {apostrophe}2027") == "2027:4/5"
  }
}

const separators: List<Text> = [
  ":",
  ": ",
  " : ",
  ":\n",
  ":\n\n",
  ":-",
  " - ",
  " -",
  "- ",
  " -- ",
  " -\n",
  "\n- ",
  "\t-",
  "\u{a0}–",
  " – ",
  "— ",
  " ― ",
  " − ",
]

test "a colon or a spaced dash parts a number from a month, as a full stop does" (
  day: Day,
  other_day: Day,
  month: Month,
  year: Year,
) {
  name = time.month_names[month]
  short_name = "{name[..3]}"
  for (first, second) in [
    ("{day}", "{name}"),
    ("{day}th", "{short_name}"),
    ("{day}", "of {name}"),
    ("{day}th of", "{name}"),
    ("{day}", "{name} {other_day}th"),
    ("{name} {day}", "{name} {other_day}"),
    ("4/19", "{name}"),
    ("{name}", "{day}"),
    ("{name}", "the {day}th"),
    ("{short_name}.", "{day}"),
    ("{day} {name}", "{other_day}"),
    ("{day} {name}", "{year}"),
    ("{day} {name},", "{year}"),
    ("{day} {name}", "{other_day} {name}"),
  ] {
    for separator in separators {
      expect dates_in("{first}{separator}{second}") == dates_in(first) + dates_in(second)
    }
  }
}

test "a bare hyphen or a line break doesn't part them" (day: Day, year: Year) {
  for joint in ["-", "–", "\n", "-\n", "\r\n"] {
    for written in ["{day}{joint}Apr{joint}{year}", "April{joint}{day}, {year}"] {
      expect shown("week: {written} - ") == "week {year}:4/{day}"
    }
  }
}

test "elsewhere, a colon or a dash is just a space" {
  for (first, second) in [
    ("may I have summons no", "18"),
    ("summons no.", "18"),
    ("1234", "5678"),
    ("5 April 10", "30"),
    ("march 8", "19"),
    ("april 5", "2028"),
    ("from", "5 April"),
    ("5 April", "please"),
  ] {
    for separator in [": ", " - ", " — "] {
      expect read("{first}{separator}{second}") == read("{first} {second}")
    }
  }
}
