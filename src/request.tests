import ./samples { date }

fn week_in(text: Str, service: Str = "2027-03-01") -> Text {
  "{requested_week(tokens.read(text), "123456782", date(service)).week}"
}

const ways_to_ask: List<Text> = [
  "Please defer summons no. 123456782 to 2027-04-05.",
  "Could you move my service from 1 March to the week of Monday, April 5?",
  "Please reschedule me from 3/1/2027 to Apr 5",
  "I would like to have it postponed until the week\ncommencing 5th April 2027",
  "I can't serve on 1 March. I'd prefer 7 April.",
  "I'm away from 8 March to 26 March, but I could come in the week of 5 April.",
  "I have surgery on 15 March so please put it off until April 5 if that's not a problem",
  "I was summoned to serve on 1 March. How about 5 April?",
  "Would the week of Sunday 4 April work?",
  "5 April would be much better",
  "I am available from 5 April to 30 April",
  "I'd like 5 April or 12 April",
  "Name: Ann Lee\nSummons: 123456782\nWeek: 2027-04-05",
  "Requested week: 5 April\n\nAnn Lee\n\n7 January 2027",
  "Summons 123456782, 2027-04-05",
  "Please defer my service (summons 123456782) to the week of 5 April.",
  "Please defer my service, summons number 123456782, to April 5-9.",
  "Could I please have the week of 5 April?",
  "Could I serve 5-9 April 2027?",
  "Please reschedule me for April 5.",
  "I'm asking for the week of 5 April.",
  "Please give me the week of 5 April.",
  "Week of 5 April please, thanks.",
  "Please defer me to 5 April. I could start on 6 April.",
  "I can't do March but 5 April works for me.",
  "Dear Sir or Madam,\n\nI am writing to request a deferral of my jury service to the week commencing 5 April 2027, as I have a holiday booked.",
  "Hi, I can't make March 1 because of work. Can I do the week of April 5 instead? Thanks",
  "Hello\nI would like to postpone my jury duty to April 5th.",
  "Would it be possible to change it to 5th April?",
  "I'm out of town March 1 to March 12, so could my service be deferred to w/c 5 April?",
  "Kindly defer my service until 5th April 2027.",
  "I need to move my date to April 5.",
  "My preferred date is 5 April.",
  "Is it possible to serve the week of April 5?",
  "Good morning\nI was hoping to push my jury duty back to 5 April",
  "Dear Jury Office\nI wondered if it might be possible to defer to 5 April",
  "I'll be available from 5 April.",
  "I work every day but I could serve 5 April.",
  "I'm working all week but 5 April works for me.",
  "I can do any week but 8 March, so please defer me to 5 April.",
  "Please defer me to 5 April. My manager agrees I could serve on 6 April.",
  "April 5 is fine with me.",
  "5 April is OK by me then",
  "Does April 5 work for you?",
  "Would April 5 work for the court?",
  "April 5 works great for my schedule.",
  "5 April would be a good week for me",
  "5 April is a better date for me",
]

test "ways to ask for a week" {
  text = ways_to_ask[each(0..ways_to_ask.size)]
  expect week_in(text) == "2027-04-05"
}

const mere_mentions: List<Text> = [
  "Please defer my service.",
  "I confirm that I can attend on 1 March.",
  "I can't do the week of 5 April.",
  "Please don’t move me to 5 April.",
  "The week of 5 April is not possible.",
  "Please defer me, as my daughter graduates on 5 April.",
  "Please defer me I am in Peru 8 March to 5 April",
  "My course was moved to 5 April, so please defer me.",
  "I have 5 April in court already",
  "Any week except 5 April works.",
  "Please defer me until after 5 April.",
  "I am away these weeks:\n\nWeek of 5 April",
  "On 5 April I work",
  "I would have 5 April in Paris",
  "I have no 5 April free",
  "5 April is fine for my wife but not me",
  "I would like 5 April off.",
  "I need to report on 5 April to my unit",
  "I need a deferral I am working until 5 April",
  "I haven't got free on 5 April",
  "I request a deferral for the week of 5 April",
]

test "a date that's only mentioned isn't taken for a request" {
  text = mere_mentions[each(0..mere_mentions.size)]
  expect week_in(text) fails Unclear.no_week
}

const days_away: List<Text> = [
  "Deferral request - out of town March 1 to March 12",
  "Please defer my service for a business conference running from 1 March to 12 March.",
  "Can you defer it my son is in chemo until May 14",
  "Deferral request: travelling 1 March to 19 March",
  "It would be very hard for me to serve the week of 5 April.",
  "I doubt I could serve 5 April.",
  "Any week but 5 April works for me.",
  "Anything but 5 April would be fine.",
  "Any other day but Monday, April 5 works.",
  "Any week but 29 March and the week of 5 April would be fine.",
  "Deferral request - off until 12 March",
  "Please defer me - ill until 12 March",
  "Please move me - out until 12 March",
  "Deferral request 8 to 12 March",
  "Can you defer it my son is in chemo from Monday, until May 14",
  "I doubt (summons 123456782) I could serve 5 April.",
  "I might be able to serve 5 April.",
  "I doubt I could serve 5 April. 5 April is a school day.",
  "Anytime but 5 April works for me.",
  "Every day but 5 April works for me.",
  "Please no 2027-04-05",
  "No 4/19 please",
  "I'm not sure if I could serve 5 April.",
  "I doubt that\nI could serve: 5 April",
]

test "a day when the juror can't come isn't taken for a request" {
  text = days_away[each(0..days_away.size)]
  expect week_in(text) fails Unclear.no_week
}

const reasons_after: List<Text> = [
  "Please defer me as 8 March is a work day.",
  "Please defer me, because the week of 8 March is a work conference.",
  "On 15 March work is sending me to Leeds. Please defer me.",
  "Please defer me. 26 March is Good Friday.",
  "8 March - work",
  "The week of 8 March would be a work week for me",
  "5 April would be best left out",
  "If I have to serve on 8 March I could lose my job",
]

test "a reason that follows a date doesn't ask for it" {
  text = reasons_after[each(0..reasons_after.size)]
  expect week_in(text) fails Unclear.no_week
}

// Each is one clause that asks for a date, cut wherever a word could go before that date.
const plain_requests: List<Text> = [
  "Deferral|request|1 March|to|5 April",
  "Can|you|defer|it|until|Monday,|5 April?",
  "Could|I please|serve|the|week|of|5 April?",
  "Defer|my|service|(summons 123456782)|to|5 April",
  "Move|1234 5678 2|from|Monday,|1 March|to|5 April",
  "I'd|like|to|put|it|off|until|5 April",
  "I|am|available|from|5 April",
  "How|about|5 April?",
  "Week|of|5 April please",
  "5 April would suit me",
]

const other_matters: List<Text> = [
  "chemo", "Leeds", "doubt", "hardly", "work", "in court", "office", "on duty", "time off",
  "moving", "77", "22 March", "any week but", "anything but",
]

// Each is a day in the week of 5 April.
const ways_to_write: List<Text> = [
  "5 April", "April 5", "5th of Apr", "2027-04-05", "4/4", "4.4.2027",
]

type Letter = u8 where 'a' <= it <= 'z'

// No English word starts like this, so no list of reasons has it.
fn made_up_word(letters: [Letter]) -> Text {
  "zq" + letters.map(letter => "{Char(letter)}").join("")
}

fn gets_5_april(text: Str) -> Bool {
  (week_in(text) catch _ { "" }) == "2027-04-05"
}

test "a date is refused if anything but asking comes before it in its clause" (
  letters: List<Letter>,
) {
  requests =
    plain_requests.flat_map(request => ways_to_write.map(day => request.replace("5 April", day)))
  for request in requests {
    parts = request.split('|').list()
    expect gets_5_april(parts.join(" "))
    for at in 0..parts.size {
      (before, after) = (parts[..at].join(" "), parts[at..].join(" "))
      texts = (other_matters + [made_up_word(letters)]).map(other => "{before} {other} {after}")
      expect texts.filter(text => gets_5_april(text)) == []
    }
  }
}

// Each asks for a date only by what follows it, and is cut wherever a word could go there.
const approvals: List<Text> = [
  "5 April|would|suit|me|",
  "The week of 5 April|works|well|for|me|",
  "Would 5 April|work|",
  "5 April|is|fine|",
  "Week of 5 April|would|be|much|better|for|us|",
  "To serve on 5 April|would|be|ideal|",
]

test "a date that's approved of is refused if anything else follows it in its clause" (
  letters: List<Letter>,
) {
  for approval in approvals {
    parts = approval.split('|').list()
    for ending in ["", ", Ann", "\nThanks\nAnn", "\nKind regards\nAnn", " as I work in March"] {
      expect gets_5_april(parts.join(" ") + ending)
    }

    for at in 1..parts.size {
      (before, after) = (parts[..at].join(" "), parts[at..].join(" "))
      others = reasons_and_doubts.words()
        .filter(word => word is not "work" | "works")
        .map(word => "{word}")
      texts = (others + [made_up_word(letters)]).map(other => "{before} {other} {after}")
      expect texts.filter(text => gets_5_april(text)) == []
    }
  }
}

// The proof takes the words of asking as they're listed, so this keeps these off that list.
const reasons_and_doubts = """
  no not never hardly barely unlikely doubt unsure uncertain might hard difficult awkward unable
  unavailable impossible except unless without before after between through
  work works working job shift school college class exam teaching training conference business
  sick ill unwell pregnant surgery surgeon doctor hospital treatment funeral wedding caring
  away abroad out off back gone leave travel travelling holiday moving home town
  son daughter wife husband mother father baby boss he she they his her their told
  """

test "no everyday word for a reason or a doubt is part of asking" {
  expect reasons_and_doubts.words().filter(word => wording.is_asking(word)) == []
}

test "a no before a date is a refusal, however the date is written" {
  day = ways_to_write[each(0..ways_to_write.size)]
  texts = plain_requests.map(request => request.replace("|", " ").replace("5 April", "no {day}"))
  expect texts.filter(text => gets_5_april(text)) == []
}

test "a reason in a clause or sentence of its own does no harm" (letters: List<Letter>) {
  word = made_up_word(letters)
  for cut_request in plain_requests {
    request = cut_request.replace("|", " ")
    expect week_in("I have {word}. {request}") == "2027-04-05"
    expect week_in("{request}\n\nI have {word}") == "2027-04-05"
  }

  for joint in [",", " so", " but", " and", " on Monday,", " (summons 123456782),"] {
    expect week_in("I have {word}{joint} could I serve 5 April?") == "2027-04-05"
  }
}

test "a second week leaves the reply unclear, however it's worded" {
  second = each("Actually on reflection I'd prefer 3 May.", "3 May would suit my family better.")
  expect week_in("Please defer me to 5 April. {second}") fails Unclear.several_weeks(
    date("2027-04-05"),
    date("2027-05-03"),
  )
}

test "an unclear request is refused" {
  expect week_in(each("Defer to 4/5/2027", "Defer to 31 April")) fails Unclear.unreadable_date
  expect week_in("I'd like 5 April. Or could I do 3 May?") fails Unclear.several_weeks(
    date("2027-04-05"),
    date("2027-05-03"),
  )
}

test "a missing year is taken from the service date" {
  expect week_in("Defer to 10 January", service: "2027-11-01") == "2028-01-10"
  expect week_in("Defer to 14 December", service: "2027-01-11") == "2026-12-14"
  expect week_in("Defer to 1 November") == "2027-11-01"
}

test "any tokens give a Monday or a refusal" (text: Text, service: Date) {
  wish = requested_week(tokens.read("{text} I'd like 29 February {text}"), "", service) catch _ {
    return
  }

  expect wish.week.weekday() == 1
}

test "the second of the weeks when a juror is away isn't granted" {
  expect week_in(
    "I am away these weeks:\n\nWeek of 8 March\n\nWeek of 15 March"
  ) fails Unclear.no_week
}

test "no item in a list of weeks away is granted, however it's laid out" {
  heading =
    each("I can't do these weeks:", "I am in Peru:", "I cannot attend the following.", "Weeks away")
  layout = each("\n\nDAY", "\n- DAY", "\n\n* DAY.", "\nN. DAY", "\n\nN. DAY", " DAY;")
  item = each("Week of ", "Week: ")
  var text = "{heading}"
  for index, day in ["8 March", "15 March", "3 May"] {
    text.add(layout.replace("N", "{index + 1}").replace("DAY", "{item}{day}"))
    expect (week_in(text) catch _ { "refused" }) == "refused"
  }
}

test "a week that stands alone is a request where it can't be part of such a list" {
  text = each(
    "Jury duty\n\nWeek of 5 April",
    "Summons 1234 5678 2.\n\nWeek of 5 April",
    "Original date: 1 March\nWeek: 5 April",
    "I can't do 8 March.\n\nWeek of 5 April, please",
    "I can't do 8 March. Week of 5 April instead?",
  )
  expect week_in(text) == "2027-04-05"
}

test "a doubt covers its date, whatever joins them and wherever the line breaks" {
  doubt = each(
    "I doubt",
    "I'm not sure",
    "I am unsure",
    "I don't know",
    "I don't know yet",
    "I can't say",
    "No idea",
  )
  words = "{doubt} {each("", "that", "whether", "if")} I could serve{each("", ":")} 5 April".words()
    .list()
  for at in 0..words.size {
    expect week_in("{words[..at].join(" ")}\n{words[at..].join(" ")}") fails Unclear.no_week
  }
}

test "an if or a field that follows no doubt starts afresh" {
  text = each(
    "It would help a lot if I could serve 5 April.",
    "Let me know if I could serve 5 April.",
    "Do you know if I could serve 5 April?",
    "I'm not sure if it's allowed, but could I serve 5 April?",
    "Name: Ann Lee\nI prefer: 5 April",
    "Ann Lee\nPreferred week: 5 April",
  )
  expect week_in(text) == "2027-04-05"
}

test "a date isn't read from just part of what was written" {
  expect week_in(
    "Please defer me to {each("5 April 26", "5-Apr-28", "7/14 June")}"
  ) fails Unclear.unreadable_date
}

type DayOfMonth = Int where 1 <= it <= 28
type MonthToServe = Int where 4 <= it <= 8
type ShortYear = Int where 24 <= it <= 30

test "the week that's read has the month and the year that were written" (
  day: DayOfMonth,
  other_day: DayOfMonth,
  month: MonthToServe,
  year: ShortYear,
) {
  name = time.month_names[month - 1]
  short_name = if name == "May" { "May" } else { "{name[..3]}." }
  week = week_in("Defer to {day} {name} 2027")
  for written in [
    "{day} {name} {year}",
    "{day}-{name[..3]}-{year}",
    "{name} {day}, {year}",
    "{day}th {name} '{year}",
    "{day} {short_name} {year}",
  ] {
    expect (week_in("Defer to {written}") catch _ { "refused" })
      == if year == 27 { week } else { "refused" }
  }

  expect (week_in("Defer to {day}/{other_day} {name}") catch _ { "refused" }) == "refused"

  // None of these numbers is a year.
  for more in [
    " 10am",
    ", 10:30",
    ", {year} {name}",
    ", {year}th",
    ", {year} or 31",
    ". {year} of us are away",
  ] {
    expect week_in("Defer to {name} {day}{more}") == week
  }
}
