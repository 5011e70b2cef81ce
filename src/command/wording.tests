// What the command reads from a reply's words.
import server/scenarios { write_file }
import ./harness {
  Mail, confirmed, office_roll, recorded, report_of, sort_replies, with_example, with_office,
  write_mailbox, write_replies,
}

// What the report says of one reply, on a first run. A grant is cut off before its address.
fn verdict_on(text: Str, subject: Str = "Summons 123456782") -> Text {
  scenarios.remove_file("grants")
  scenarios.remove_file("outbox")
  other_headers = "Content-Type: text/plain; charset=utf-8\n"
  write_mailbox([Mail { sender: "", subject, text, other_headers }])
  sort_replies().stdout.lines()[2].trim().trim_prefix("123456782 Ann Lee: ").cut_text(", conf").0
}

const unclear = "it doesn't clearly ask for a new week"

test "a request for a week before the original one is listed" with scenarios {
  with_example(() => {
    (juror, wanted, monday) = each(
      ("123456782 Ann Lee", "5 April 2026", "2026-04-06"),
      ("123456782 Ann Lee", "6 December", "2026-12-07"),
      ("123456782 Ann Lee", "the week of 15 February", "2027-02-15"),
      ("234567899 Bo Núñez", "26 February", "2027-02-22"),
    )
    write_replies(["Summons {juror}. Please defer me to {wanted}."])
    expect sort_replies().stdout.lines()[..3] == [
      "Matched, but not granted:",
      `  Reply 1 from a@example.com, ""`,
      "    {juror}: it asks for the week of {monday}, which is before the service date",
    ]
    expect recorded() == [] and confirmed() == []
  })
}

test "a juror isn't called before the day that they're free from" with scenarios {
  with_example(() => {
    for text in [
      "I'm available from Thursday 8 April.",
      "Please defer me until April 9.",
      "I am free starting on Tuesday, April 6.",
      "I'm available from Saturday 10 April.",
      "I'm available from Thursday 8 April. Please defer me to 12 April.",
    ] {
      expect verdict_on(text) == "week of 2027-04-12"
    }

    for text in [
      "I'm available from 5 July.",
      "Please postpone my service till Thursday 1 July.",
      "Please defer me until the week of 7 July.",
      "Please defer me to 5 July. I'm available from 5 July.",
    ] {
      expect verdict_on(text) == "week of 2027-08-16 (asked for 2027-07-05)"
    }

    expect verdict_on("I'm available from Tuesday 24 August.")
      == "no week is left within six months of the service date"
  })
}

test "an earliest day changes neither a named week nor which dates are requests" with scenarios {
  with_example(() => {
    for text in [
      "I'm available from Monday 5 April.",
      "Please defer me to Thursday 8 April.",
      "I could serve the week starting 8 April.",
      "Please defer me until the week of 8 April.",
      "Please move me from Wednesday 3 March to 5 April.",
    ] {
      expect verdict_on(text) == "week of 2027-04-05"
    }

    for text in ["Please defer me to 5 July.", "I could serve the week commencing 5 July."] {
      expect verdict_on(text) == "week of 2027-06-28 (asked for 2027-07-05)"
    }

    expect verdict_on("I'm available from Wednesday 3 March.") == unclear
    expect verdict_on("I am only available until 8 April.") == unclear
    expect verdict_on("I'm available from Wednesday 24 February.")
      == "it asks for the week of 2027-02-22, which is before the service date"
  })
}

test "a date isn't made up from the numbers near it" with scenarios {
  with_example(() => {
    for wanted in ["5 April.\n2028 Elm Street", "April 5.\n1950 Elm Street", "Apr. 5 '27."] {
      expect verdict_on("Please defer me to {wanted}") == "week of 2027-04-05"
    }

    for wanted in ["May.\n12 Elm Street", "May '27.", "May ’27."] {
      expect verdict_on("Please defer me to {wanted}") == unclear
    }

    expect verdict_on("Please defer me to 5 Apr. 2028.")
      == "week of 2027-08-23 (asked for 2028-04-03)"
    expect verdict_on("Please defer me to April 5,\n2026.")
      == "it asks for the week of 2026-04-06, which is before the service date"
  })
}

test "a form's field number isn't granted as the day" with scenarios {
  with_office(() => {
    write_mailbox([
      Mail(
        "ann@example.com",
        "Summons 410000004",
        "Preference 1: June 14th\nPreference 2: June 21st",
      ),
      Mail("bo@example.com", "Summons 410001374", "Preferred week 1: June 7, 2027"),
      Mail("cy@example.com", "Summons 410002745", "Preference 1 - June 14th"),
      Mail(
        "di@example.com",
        "Summons 410004113",
        "Please defer me to May - 2 of my staff are off in March.",
      ),
      Mail("ed@example.com", "Summons 410005482", "Preference: June 14th"),
      Mail("flo@example.com", "Summons 410006852", "Please defer me to 5-Apr-2027."),
      Mail("gus@example.com", "Summons 410008221", "Please defer me to 12\nApril."),
      Mail(
        "hal@example.com",
        "Summons 410009591",
        "Please defer me to 3 May - 2 of my staff are off in March.",
      ),
    ])
    expect report_of(sort_replies()) == """
      Granted:
        Reply 5 from ed@example.com, "Summons 410005482"
          410005482 Ed Ray: week of 2027-06-14, confirmation to ed@example.com
        Reply 6 from flo@example.com, "Summons 410006852"
          410006852 Flo Kent: week of 2027-04-05, confirmation to flo@example.com
        Reply 7 from gus@example.com, "Summons 410008221"
          410008221 Gus Hall: week of 2027-04-12, confirmation to gus@example.com
        Reply 8 from hal@example.com, "Summons 410009591"
          410009591 Hal Moss: week of 2027-05-03, confirmation to hal@example.com

      Matched, but not granted:
        Reply 1 from ann@example.com, "Summons 410000004"
          410000004 Ann Lee: it doesn't clearly ask for a new week
        Reply 2 from bo@example.com, "Summons 410001374"
          410001374 Bo Diaz: it doesn't clearly ask for a new week
        Reply 3 from cy@example.com, "Summons 410002745"
          410002745 Cy Park: it doesn't clearly ask for a new week
        Reply 4 from di@example.com, "Summons 410004113"
          410004113 Di Shah: it doesn't clearly ask for a new week

      8 replies: 4 granted, 0 granted before, 0 not matched, 4 matched but not granted
      """
  })
}

test "a greeting doesn't block a plain request" with scenarios {
  with_example(() => {
    request = "I would like to defer my jury service to 5 April."
    for text in [
      "Dear Ms Smith:\n\n{request}",
      "Dear Jury Commissioner:\nCan I serve the week of April 5 instead?",
      "\nDear Clerk of Court:\n\n{request}",
      "Your Honor:\n{request}",
      "Hi Sarah\nWould it be possible to move my service to April 5?",
      "Good morning Mrs. O'Neil -\n{request}",
    ] {
      expect verdict_on(text) == "week of 2027-04-05"
    }
  })
}

test "a line that isn't a greeting still holds a date back" with scenarios {
  with_example(() => {
    for text in [
      "Dates I cannot do:\nWeek of 5 April",
      "Dear Ms Smith:\n\nDates I cannot do:\nWeek of 5 April",
      "Hi Sarah I doubt\nI could serve 5 April",
      "Hello my employer doubts\nI could serve 5 April",
      "Dear Ms Smith:\n\nI doubt I could serve 5 April.",
    ] {
      expect verdict_on(text) == unclear
    }

    expect verdict_on("Dear Ms. Smith:\nWeek of 5 April", "123456782, dates I cannot do:")
      == unclear
  })
}

test "a mistyped number doesn't defer whoever else is named" with scenarios {
  with_example(() => {
    request = "Please defer me to 5 April."
    expect verdict_on("My number is 123456783 and my wife's is 234567899. {request}", "Jury duty")
      == "it has two summons numbers, 123456783 and 234567899"
    expect verdict_on("Mine is 410000004. {request}")
      == "it has two summons numbers, 123456782 and 410000004"
    expect recorded() == [] and confirmed() == []

    for text in [
      "{request}\n\nAnn Lee\nSpringfield, IL 62704-1234\nPhone 2175550100",
      "My summons number is 123456782. {request}\n\n> Our reference is 987654321.",
    ] {
      expect verdict_on(text) == "week of 2027-04-05"
    }
  })
}

test "a clause carries on past an aside, a weekday's comma and \"I please\"" with scenarios {
  with_office(() => {
    write_mailbox([
      Mail(
        "ann@example.com",
        "Summons 410000004",
        "Please defer my service (summons 410000004) to the week of Monday, April 5.",
      ),
      Mail("bo@example.com", "Summons 410001374", "Could I please have the week of 12 April?"),
      Mail("cy@example.com", "Summons 410002745", "I teach on Monday, could I serve 19 April?"),
      Mail("di@example.com", "Summons 410004113", "Let me know if I could serve 26 April."),
      Mail(
        "ed@example.com",
        "Summons 410005482",
        "Please defer my service, summons number 410005482, to May 3 - May 7.",
      ),
      Mail("flo@example.com", "Summons 410006852", "I'm not sure if I could serve 5 April."),
      Mail(
        "gus@example.com",
        "Summons 410008221",
        "I doubt (summons 410008221) I could serve 5 April.",
      ),
      Mail(
        "hal@example.com",
        "Summons 410009591",
        "Can you defer it my son is in chemo from Monday, until May 14",
      ),
    ])
    expect report_of(sort_replies()) == """
      Granted:
        Reply 1 from ann@example.com, "Summons 410000004"
          410000004 Ann Lee: week of 2027-04-05, confirmation to ann@example.com
        Reply 2 from bo@example.com, "Summons 410001374"
          410001374 Bo Diaz: week of 2027-04-12, confirmation to bo@example.com
        Reply 3 from cy@example.com, "Summons 410002745"
          410002745 Cy Park: week of 2027-04-19, confirmation to cy@example.com
        Reply 4 from di@example.com, "Summons 410004113"
          410004113 Di Shah: week of 2027-04-26, confirmation to di@example.com
        Reply 5 from ed@example.com, "Summons 410005482"
          410005482 Ed Ray: week of 2027-05-03, confirmation to ed@example.com

      Matched, but not granted:
        Reply 6 from flo@example.com, "Summons 410006852"
          410006852 Flo Kent: it doesn't clearly ask for a new week
        Reply 7 from gus@example.com, "Summons 410008221"
          410008221 Gus Hall: it doesn't clearly ask for a new week
        Reply 8 from hal@example.com, "Summons 410009591"
          410009591 Hal Moss: it doesn't clearly ask for a new week

      8 replies: 5 granted, 0 granted before, 0 not matched, 3 matched but not granted
      """
  })
}

test "a date stands for its week, and a Saturday for the week after" with scenarios {
  with_office(() => {
    write_file("blackouts", "\u{feff}# Spring\r\n\r\n2027-04-09  # a Friday\r\n")
    write_file(
      "roll",
      office_roll
        .replace("cy@example.com,2027-03-01", "cy@example.com,2027-08-31")
        .replace("ed@example.com", ""),
    )
    write_mailbox([
      Mail("ann@example.com", "Summons 410000004", "Please defer me to 5 April."),
      Mail("bo@example.com", "Summons 410001374", "Please defer me to 17 April."),
      Mail("cy@example.com", "Summons 410002745", "Please defer me to 28 February."),
      Mail("di@example.com", "Summons 410004113", "Please defer me to 4/5/2027."),
      Mail("ed@example.com, eve@example.com", "Summons 410005482", "Please defer me to 3 May."),
    ])
    expect report_of(sort_replies()) == """
      Granted:
        Reply 1 from ann@example.com, "Summons 410000004"
          410000004 Ann Lee: week of 2027-04-12 (asked for 2027-04-05), confirmation to ann@example.com
        Reply 2 from bo@example.com, "Summons 410001374"
          410001374 Bo Diaz: week of 2027-04-19, confirmation to bo@example.com
        Reply 3 from cy@example.com, "Summons 410002745"
          410002745 Cy Park: week of 2028-02-21 (asked for 2028-02-28), confirmation to cy@example.com

      Matched, but not granted:
        Reply 4 from di@example.com, "Summons 410004113"
          410004113 Di Shah: the date doesn't exist, or can be read two ways
        Reply 5 from an unknown sender, "Summons 410005482"
          410005482 Ed Ray: there's no address to send a confirmation to

      5 replies: 3 granted, 0 granted before, 0 not matched, 2 matched but not granted
      """
  })
}
