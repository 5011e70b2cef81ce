// These tests run the real main on a simulated machine, which starts with the files in example/.
import codec
import tasks
import ./command/harness {
  Command, Mail, confirmed, decide, earlier_record, example_mailbox, example_report, example_roll,
  example_stamps, lost_outbox, office_roll, outgoing, recess, recorded, refusal, report_of,
  sort_replies, with_example, with_office, write_mailbox, write_replies,
}
import ./samples { date }
import server/scenarios {
  CommandResult, check_concurrent, read_file, run_command, start_command, write_file,
}

test "the example is sorted, and a second run grants nothing new" with scenarios {
  with_example(() => {
    expect sort_replies() == CommandResult { stdout: example_report.utf8_lossy() }
    expect confirmed() == example_stamps
    (grants, outbox) = (read_file("grants"), read_file("outbox"))
    expect sort_replies().stdout.ends_with(
      "5 replies: 0 granted, 2 granted before, 1 not matched, 2 matched but not granted\n"
    )
    expect read_file("grants") == grants and read_file("outbox") == outbox
  })
}

test "once the outbox is sent and removed, only new grants are confirmed" with scenarios {
  with_example(() => {
    _ = sort_replies()
    scenarios.remove_file("outbox")
    write_file("replies", concat([
      example_mailbox,
      "From -\nFrom: cy@example.net\n\nDefer 012345674 to 3 May\n",
    ]))
    expect sort_replies().exit_code == 0
    expect confirmed() == ["12345674 2027-05-03"]
  })
}

test "a blackout that's added over a granted week is pointed out" with scenarios {
  with_example(() => {
    _ = sort_replies()
    write_file("blackouts", "2027-04-07")
    expect sort_replies().stderr
      == "deferrals: 123456782 was granted the week of 2027-04-05, which is now blacked out\n"
    expect confirmed() == example_stamps
    expect Command { today: "2027-04-05" }.run().stderr == ""
  })
}

test "a request for a week before the original one is listed" with scenarios {
  with_example(() => {
    (juror, wanted, monday) = each(
      ("123456782 Ann Lee", "5 April 2026", "2026-04-06"),
      ("123456782 Ann Lee", "6 December", "2026-12-07"),
      ("123456782 Ann Lee", "the week of 15 February", "2027-02-15"),
      ("234567899 Bo Núñez", "26 February", "2027-02-22"),
    )
    write_replies(["Summons {juror}. Please defer me to {wanted}."])
    expect sort_replies().stdout.lines()[..3] == [
      "Matched, but not granted:",
      `  Reply 1 from a@example.com, ""`,
      "    {juror}: it asks for the week of {monday}, which is before the service date",
    ]
    expect recorded() == [] and confirmed() == []
  })
}

// What the report says of one reply, on a first run. A grant is cut off before its address.
fn verdict_on(text: Str, subject: Str = "Summons 123456782") -> Text {
  scenarios.remove_file("grants")
  scenarios.remove_file("outbox")
  other_headers = "Content-Type: text/plain; charset=utf-8\n"
  write_mailbox([Mail { sender: "", subject, text, other_headers }])
  sort_replies().stdout.lines()[2].trim().trim_prefix("123456782 Ann Lee: ").cut_text(", conf").0
}

const unclear = "it doesn't clearly ask for a new week"

test "a juror isn't called before the day that they're free from" with scenarios {
  with_example(() => {
    for text in [
      "I'm available from Thursday 8 April.",
      "Please defer me until April 9.",
      "I am free starting on Tuesday, April 6.",
      "I'm available from Saturday 10 April.",
      "I'm available from Thursday 8 April. Please defer me to 12 April.",
    ] {
      expect verdict_on(text) == "week of 2027-04-12"
    }

    for text in [
      "I'm available from 5 July.",
      "Please postpone my service till Thursday 1 July.",
      "Please defer me until the week of 7 July.",
      "Please defer me to 5 July. I'm available from 5 July.",
    ] {
      expect verdict_on(text) == "week of 2027-08-16 (asked for 2027-07-05)"
    }

    expect verdict_on("I'm available from Tuesday 24 August.")
      == "no week is left within six months of the service date"
  })
}

test "an earliest day changes neither a named week nor which dates are requests" with scenarios {
  with_example(() => {
    for text in [
      "I'm available from Monday 5 April.",
      "Please defer me to Thursday 8 April.",
      "I could serve the week starting 8 April.",
      "Please defer me until the week of 8 April.",
      "Please move me from Wednesday 3 March to 5 April.",
    ] {
      expect verdict_on(text) == "week of 2027-04-05"
    }

    for text in ["Please defer me to 5 July.", "I could serve the week commencing 5 July."] {
      expect verdict_on(text) == "week of 2027-06-28 (asked for 2027-07-05)"
    }

    expect verdict_on("I'm available from Wednesday 3 March.") == unclear
    expect verdict_on("I am only available until 8 April.") == unclear
    expect verdict_on("I'm available from Wednesday 24 February.")
      == "it asks for the week of 2027-02-22, which is before the service date"
  })
}

test "a mistyped number doesn't defer whoever else is named" with scenarios {
  with_example(() => {
    request = "Please defer me to 5 April."
    expect verdict_on("My number is 123456783 and my wife's is 234567899. {request}", "Jury duty")
      == "it has two summons numbers, 123456783 and 234567899"
    expect verdict_on("Mine is 410000004. {request}")
      == "it has two summons numbers, 123456782 and 410000004"
    expect recorded() == [] and confirmed() == []

    for text in [
      "{request}\n\nAnn Lee\nSpringfield, IL 62704-1234\nPhone 2175550100",
      "My summons number is 123456782. {request}\n\n> Our reference is 987654321.",
    ] {
      expect verdict_on(text) == "week of 2027-04-05"
    }
  })
}

test "a date isn't made up from the numbers near it" with scenarios {
  with_example(() => {
    for wanted in ["5 April.\n2028 Elm Street", "April 5.\n1950 Elm Street", "Apr. 5 '27."] {
      expect verdict_on("Please defer me to {wanted}") == "week of 2027-04-05"
    }

    for wanted in ["May.\n12 Elm Street", "May '27.", "May ’27."] {
      expect verdict_on("Please defer me to {wanted}") == unclear
    }

    expect verdict_on("Please defer me to 5 Apr. 2028.")
      == "week of 2027-08-23 (asked for 2028-04-03)"
    expect verdict_on("Please defer me to April 5,\n2026.")
      == "it asks for the week of 2026-04-06, which is before the service date"
  })
}

test "a greeting doesn't block a plain request" with scenarios {
  with_example(() => {
    request = "I would like to defer my jury service to 5 April."
    for text in [
      "Dear Ms Smith:\n\n{request}",
      "Dear Jury Commissioner:\nCan I serve the week of April 5 instead?",
      "\nDear Clerk of Court:\n\n{request}",
      "Your Honor:\n{request}",
      "Hi Sarah\nWould it be possible to move my service to April 5?",
      "Good morning Mrs. O'Neil -\n{request}",
    ] {
      expect verdict_on(text) == "week of 2027-04-05"
    }
  })
}

test "a line that isn't a greeting still holds a date back" with scenarios {
  with_example(() => {
    for text in [
      "Dates I cannot do:\nWeek of 5 April",
      "Dear Ms Smith:\n\nDates I cannot do:\nWeek of 5 April",
      "Hi Sarah I doubt\nI could serve 5 April",
      "Hello my employer doubts\nI could serve 5 April",
      "Dear Ms Smith:\n\nI doubt I could serve 5 April.",
    ] {
      expect verdict_on(text) == unclear
    }

    expect verdict_on("Dear Ms. Smith:\nWeek of 5 April", "123456782, dates I cannot do:")
      == unclear
  })
}

test "a listed reply doesn't use up the juror's deferral" with scenarios {
  with_example(() => {
    write_replies([
      "Summons 123456782. Deferral request - out of town March 1 to March 12",
      "Summons 123456782. Please defer me to 5 April 2026.",
      "Summons 123456782. Sorry. Please defer me to 5 April 2027.",
    ])
    expect sort_replies().stdout.ends_with(
      "3 replies: 1 granted, 0 granted before, 0 not matched, 2 matched but not granted\n"
    )
    expect confirmed() == ["123456782 2027-04-05"]
  })
}

test "deferrals that an earlier version granted stand, and aren't confirmed again" with scenarios {
  with_example(() => {
    write_mailbox([
      Mail("ann@example.com", "Summons 410000004", "I'm available from Thursday 8 April."),
      Mail("bo@example.com", "Summons 410001374", "Hi Sarah\nPlease defer me to 5 April."),
      Mail("cy@example.com", "Summons 410002745", "Please defer me to May '27."),
      Mail("ann@example.com", "Summons 410000004", "I'm available from 12 April."),
    ])
    on_record = ledger.parse(earlier_record, samples.empty_roll).grants
    rows = on_record.map(it => "{it.summons},{it.name},{it.email},{it.service_date}\n")
    write_file("roll", "summons,name,email,service_date\n{rows.join("")}")
    write_file("grants", earlier_record)
    expect sort_replies().stdout.lines()[2..] == [
      "    410000004 Ann Lee: already deferred to the week of 2027-04-05",
      "",
      "4 replies: 0 granted, 3 granted before, 0 not matched, 1 matched but not granted",
    ]
    expect recorded() == on_record and confirmed() == []
  })
}

test "a juror_id that's added to the roll covers a deferral from before" with scenarios {
  with_example(() => {
    write_file("roll", samples.roll_text.replace("J1", ""))
    write_replies(["Defer 123456782 to 5 April"])
    _ = sort_replies()
    write_file("roll", samples.roll_text)
    write_replies(["Defer 123456782 to 5 April", "Defer 345678908 to 3 May"])
    expect sort_replies().stdout.lines()[2]
      == "    123456782 Ann Lee: already deferred to the week of 2027-04-05"
    expect confirmed() == ["123456782 2027-04-05"]
  })
}

// One run's roll gives each of three summonses an id or none, and one of them asks for a week.
type Id = u8 where it <= 2
type Row = u8 where it <= 2
type Rolls = List<([Id?; 3], Row)> where it.size <= 5

test "a juror gets one deferral, however the roll's ids change" (rolls: Rolls) with scenarios {
  set_time_limit(120s)
  numbers = ["123456782", "234567899", "345678908"]
  with_example(() => {
    var deferred = List<(Row, Id?)>()
    for (ids, asker) in rolls {
      var text = "summons,name,email,service_date,juror_id\n"
      for row, id in ids {
        text.add("{numbers[row]},Ann,,2027-03-01,{id.map(it => "J{it}") else ""}\n")
      }

      write_file("roll", text)
      write_replies(["Defer {numbers[asker]} to 5 April"])
      expect sort_replies().exit_code == 0

      id = ids[asker]
      has_one = deferred.any(((row, id_then)) => {
        row == asker or (id is not none and (id == id_then or id == ids[row]))
      })

      if not has_one { deferred.push((asker, id)) }
      expect recorded().map(grant => grant.summons) == deferred.map(it => "{numbers[it.0]}")
    }
  })
}

const folder_data = """
  From MAILER-DAEMON Mon Jan  4 09:00:00 2027
  From: Mail System Internal Data <MAILER-DAEMON@court.example>
  Subject: DON'T DELETE THIS MESSAGE -- FOLDER INTERNAL DATA
  X-IMAP: 1799053200 0000000005

  This text is part of the internal format of your mail folder.


  """

test "a mail server's own data at the top of the mailbox isn't a reply" with scenarios {
  with_example(() => {
    write_file("replies", concat([folder_data, example_mailbox]))
    expect sort_replies() == CommandResult { stdout: example_report.utf8_lossy() }
    write_file("replies", concat([example_mailbox, folder_data]))
    expect sort_replies().stdout.contains("Reply 6 from MAILER-DAEMON@court.example")
  })
}

test "no header hides a reply, or the one after it" with scenarios {
  with_example(() => {
    second = "From -\n\nDefer 234567899 to 3 May\n"
    text = "Defer 123456782 to 5 April\n\n{second}"
    header = each("X-IMAP: 1799053200 0000000005", "Content-Length: {text.size}")
    write_file("replies", "From -\n{header}\n\n{text}")
    expect sort_replies().exit_code == 0
    expect confirmed() == ["123456782 2027-04-05", "234567899 2027-05-03"]
  })
}

test "a reply that's cut short is listed" with scenarios {
  with_example(() => {
    write_file("replies", "From -\n\nDefer 123456782 to April 26\n\n".trim_suffix("6\n\n"))
    expect sort_replies().stdout.lines()[2] == "    it's damaged, so some of it may be missing"
    expect recorded() == []
  })
}

test "a misnamed record of deferrals is noticed" with scenarios {
  with_example(() => {
    _ = sort_replies()
    expect Command { grants: "typo" }.run() == refusal(
      "outbox: it confirms summons 123456782, which typo has no record of. Is that the right --grants file?"
    )
    expect read_file("typo") is none
  })
}

test "an input isn't taken for the outbox" with scenarios {
  with_example(() => {
    expect Command { out: each("./replies", "roll") }.run().exit_code == 2
    expect read_file("grants") is none
  })
}

test "a run that has no file of its own to save to is refused, and changes nothing" with scenarios {
  with_example(() => {
    write_file("blackouts", "")
    write_file("folder/file", "")
    files = ["replies", "roll", "blackouts", "grants", "outbox"]
    before = files.map(file => read_file(file))
    taken = each("replies", "./roll", "blackouts", "folder")
    command = each(Command { grants: taken }, Command { out: taken }, Command { out: "./grants" })
    expect command.run().exit_code == 2
    expect files.map(file => read_file(file)) == before
  })
}

test "confirmations that couldn't be written are written by the next run" with scenarios {
  with_example(() => {
    failed = Command { out: lost_outbox }.run()
    expect failed.exit_code == 3 and failed.stdout.bytes == example_report
    expect sort_replies().exit_code == 0
    expect confirmed() == example_stamps
  })
}

test "whatever fails, each grant is recorded first and confirmed once" with scenarios {
  with_example(() => {
    simulate(() => {
      if sort_replies().exit_code == 0 { expect confirmed() == example_stamps }
    })

    scenarios.power_loss()
    on_record = recorded().map(grant => "{grant.summons} {grant.granted_week}")
    expect confirmed().all(stamp => on_record.has(stamp))

    expect sort_replies().exit_code == 0
    expect confirmed() == example_stamps
    expect recorded().map(grant => grant.confirmation) == [:written, :written]
  })
}

test "a bad input grants nothing" with scenarios {
  with_example(() => {
    (file, message) = each(
      ("replies", "replies: {mbox.FormatError {}}"),
      ("roll", "roll: line 1: expected the columns summons, name, email and service_date"),
      (
        "blackouts",
        "blackouts: line 1: expected a date such as 2027-04-05, or 2027-07-05 to 2027-08-27",
      ),
    )
    write_file(file, "nonsense\n")
    expect sort_replies() == refusal(message)
    expect Command { mailbox: "missing" }.run().exit_code == 2
    expect read_file("grants") is none
  })
}

test "a record of deferrals that can't be read is left as it is" with scenarios {
  with_example(() => {
    write_file("grants", [0xff])
    expect sort_replies() == refusal("grants: it isn't UTF-8")
    expect scenarios.read_file_bytes("grants") == [0xff]
  })
}

test "a record of deferrals that was edited badly stops the run" with scenarios {
  with_example(() => {
    _ = sort_replies()
    scenarios.remove_file("outbox")
    saved = read_file("grants") else panic("the run saved it")
    (edited, message) = each(
      (saved + saved.lines()[1], "line 4: this juror already has a deferral"),
      ("", "expected just the columns {saved.lines()[0]}"),
    )
    write_file("grants", edited)
    expect sort_replies() == refusal("grants: {message}")
    expect read_file("grants") == edited and read_file("outbox") is none
  })
}

test "a deferral whose mail can't be composed stays pending" with scenarios {
  with_example(() => {
    _ = Command { out: lost_outbox }.run()
    saved = read_file("grants") else panic("the run saved it")
    write_file("grants", saved.replace("bo@example.com", "bo"))
    failed = sort_replies()
    expect failed.exit_code == 3
    expect failed.stderr
      == "deferrals: the name or address for summons 234567899 can't go in a mail. Run this again to finish writing the confirmations.\n"
    expect recorded().map(grant => grant.confirmation) == [:pending, :pending] and confirmed() == []
  })
}

test "a bad option grants nothing" with scenarios {
  with_example(() => {
    expect Command { office: "jury" }.run() == refusal("--from isn't an email address")
    expect Command { today: "1/7/2027" }.run().exit_code == 2
    expect read_file("grants") is none
  })
}

// The simulated clock starts on Monday 1 March 2027 at 09:00 UTC, when it's still Sunday in Hawaii.
test "without --today, a week has begun by the court's own clock" with scenarios {
  (time_zone, week) = each(("UTC0", "2027-03-08"), ("HST10", "2027-03-01"))
  scenarios.run(main, autostart: false, settings: ["TZ={time_zone}"], () => {
    write_file("roll", "summons,name,email,service_date\n123456782,Ann Lee,,2027-02-01\n")
    write_file("blackouts", "")
    write_replies(["Defer 123456782 to 1 March"])
    expect Command { today: none }.run().exit_code == 0
    expect confirmed() == ["123456782 {week}"]
  })
}

test "each listed reply has its own reason" with scenarios {
  with_example(() => {
    (mail, reason) = each(
      (
        "Auto-Submitted: auto-replied\n\nDefer 123456782 to 5 April",
        "it's an automatic reply or a bounce",
      ),
      ("\nDefer me to 5 April", "it has no summons number"),
      ("\nDefer 456789015 to 5 April", "456789015 isn't on the roll"),
      (
        "\nDefer 123456782 and 234567899 to 5 April",
        "it has two summons numbers, 123456782 and 234567899",
      ),
      (
        "\nDefer 123456782 to 4/5/2027",
        "123456782 Ann Lee: the date doesn't exist, or can be read two ways",
      ),
      (
        "\nDefer 123456782 to 5 April. I'd like 3 May.",
        "123456782 Ann Lee: it asks for two weeks, 2027-04-05 and 2027-05-03",
      ),
      (
        "\nDefer 567890124 to 5 April 2027",
        "567890124 Ed Ray: no week is left within six months of the service date",
      ),
      (
        "\nDefer 012345674 to 5 April",
        "012345674 Cy Park: there's no address to send a confirmation to",
      ),
    )
    write_file("roll", concat([example_roll, "567890124,Ed Ray,,2026-07-06\n"]))
    write_file("replies", "From -\n{mail}\n")
    expect sort_replies().stdout.lines()[2] == "    {reason}"
    expect recorded() == [] and confirmed() == []
  })
}

test "a wrong check digit isn't matched, even if it's on the roll" with scenarios {
  with_example(() => {
    write_file("roll", concat([example_roll, "012345675,Ed Ray,,2027-03-08\n"]))
    expect sort_replies() == CommandResult {
      stdout: example_report.utf8_lossy(),
      stderr: "deferrals: roll: line 6 is left out, because its check digit is wrong\n",
    }
  })
}

test "two runs at once act as if one ran after the other" with scenarios {
  set_time_limit(120s)
  with_example(() => {
    write_file(
      "more",
      "From -\n\nDefer 123456782 to 7 June\n\nFrom -\n\nDefer 345678908 to 7 June\n",
    )
    check_concurrent(Command {}.line(), Command { mailbox: each("replies", "more") }.line())
  })
}

// Changes one byte of the mailbox, or cuts it off there.
test "a damaged mailbox doesn't hang or crash the program" (position: u16, new_byte: u8?) {
  var mailbox = copy example_mailbox
  index = Int(position) % mailbox.size
  if new_byte is some(byte) { mailbox[index] = byte } else { mailbox.truncate(index) }
  summoned = roll.parse(example_roll.utf8_lossy())
  calendar = Calendar { today: time.date(Moment.epoch()), blackouts: [] }
  messages = mbox.parse(mailbox) catch mbox.FormatError(_) { return }
  _ = tasks.isolated(
    limits: tasks.Limits { cpu: :total(1s), memory: 1 << 28 },
    () => messages.map(
      message => judging.assess(replies.read(message, samples.office()), summoned, calendar)
    ).size,
  )
}

test "wherever a mailbox is cut inside a line, it gets no other week than it would whole" {
  text = "Summons 123456782. Please defer me to April 26, 2027"
  mailbox: Text = each(
    "From -\n\n{text}\n\n",
    "From -\r\nContent-Type: text/html\r\n\r\n<p>{text}</p>\r\n\r\n",
    "From -\nContent-Transfer-Encoding: base64\n\n{codec.base64(text)}\n\n",
  )
  summoned = roll.parse(example_roll.utf8_lossy())
  calendar = Calendar { today: date("2027-01-07"), blackouts: [] }
  for size in "From -\r\n".size..=mailbox.size {
    var weeks_granted = List<Date>()
    for message in mbox.parse(mailbox[..size]) {
      reply = replies.read(message, samples.office())
      if judging.assess(reply, summoned, calendar).finding is :grantable(grant) {
        weeks_granted.push(grant.granted_week)
      }
    }

    expect weeks_granted == [date("2027-04-26")] or (weeks_granted == [] and size < mailbox.size)
  }
}

test "a reader that goes away ends the tool with 141" with scenarios {
  with_example(() => {
    process = start_command(Command {}.line())
    process.close_output()
    expect process.wait_for_exit(1m) == 141
  })
}

// The code that a report gives for this reply.
fn code_in(printed: Str, number: Int) -> Text {
  (printed.cut_text("  Reply {number} [").1 else panic("it's listed")).cut(']').0
}

test "a dismissed reply is only counted, until its line is removed" with scenarios {
  with_example(() => {
    first = decide("").stdout
    expect first.ends_with("2 matched but not granted, 0 dismissed\n")
    expect recorded()[0].reply == code_in(first, 1)

    codes = [1, 3, 4, 5].map(number => code_in(first, number)) + ["0123456789abcdef"]
    expect decide(codes.map(code => "dismiss {code}\n").join("")) == CommandResult {
      stdout: "5 replies: 0 granted, 1 granted before, 0 not matched, 0 matched but not granted, 4 dismissed\n",
    }

    expect decide("").stdout
      .ends_with("2 granted before, 1 not matched, 2 matched but not granted, 0 dismissed\n")
    expect confirmed() == example_stamps
  })
}

test "the clerk's grant comes before any reply, and is confirmed once" with scenarios {
  with_example(() => {
    line = "# By phone\ngrant 123456782 2027-06-07"
    printed = decide(line).stdout
    expect printed.lines()[..4] == [
      "Decided by the clerk:",
      "  Line 2: 123456782 Ann Lee: week of 2027-06-07, confirmation to ann@example.com",
      "",
      "Granted:",
    ]
    expect printed.count("Ann Lee: already deferred to the week of 2027-06-07") == 2
    expect not decide(line).stdout.contains("Decided")
    expect confirmed() == ["123456782 2027-06-07", "234567899 2027-06-28"]
  })
}

test "a week that's moved before it was confirmed gets its mail first" with scenarios {
  with_example(() => {
    expect decide("", Command { out: lost_outbox }).exit_code == 3
    moved = decide("move 234567899 2027-08-16", Command { out: lost_outbox })
    expect moved.exit_code == 3
      and moved.stdout.lines()[1]
        == "  Line 1: 234567899 Bo Núñez: week of 2027-08-16 (moved from 2027-06-28), confirmation to bo@example.com"
    expect decide("move 234567899 2027-06-28").exit_code == 0
    expect confirmed() == example_stamps + ["234567899 2027-08-16", "234567899 2027-06-28"]

    scenarios.remove_file("outbox")
    expect decide("move 234567899 2027-08-16").exit_code == 0
    expect confirmed() == ["234567899 2027-08-16"]
  })
}

// What Bo's mails in the outbox confirm, in order.
fn weeks_told_to_bo() -> List<Text> {
  confirmed().filter_map(stamp => stamp.strip_prefix("234567899 2027-").map(day => "{day}"))
}

test "whatever fails during a move, the last mail gives the week on record" with scenarios {
  set_time_limit(120s)
  with_example(() => {
    _ = decide("", Command { out: each("outbox", lost_outbox) })
    write_file("decisions", "move 234567899 2027-08-16\ngrant 345678908 2027-05-03")
    simulate(() => {
      run = Command { decisions: "decisions" }.run()
      if run.exit_code == 0 { expect weeks_told_to_bo() == ["06-28", "08-16"] }
    })

    scenarios.power_loss()
    was_moved = recorded()[1].granted_week == date("2027-08-16")
    expect was_moved or not weeks_told_to_bo().has("08-16")

    expect decide("move 234567899 2027-06-28\ngrant 345678908 2027-05-03").exit_code == 0
    expected: List<Text> = if was_moved { ["06-28", "08-16", "06-28"] } else { ["06-28"] }
    expect weeks_told_to_bo() == expected and confirmed().size == expected.size + 2
    expect recorded().all(grant => grant.unconfirmed() == [])
  })
}

test "two clerks at once act as if one ran after the other" with scenarios {
  set_time_limit(120s)
  with_example(() => {
    _ = sort_replies()
    (ours, theirs) = each(
      ("move 234567899 2027-08-16", "move 234567899 2027-06-28"),
      ("grant 345678908 2027-05-03", "grant 345678908 2027-05-10"),
      ("grant 345678908 2027-05-03", "move 345678908 2027-05-10"),
    )
    write_file("ours", ours)
    write_file("theirs", theirs)
    check_concurrent(Command { decisions: "ours" }.line(), Command { decisions: "theirs" }.line())
  })
}

test "a run doesn't mark a move as confirmed that another has made meanwhile" with scenarios {
  with_example(() => {
    _ = sort_replies()
    write_file("ours", "move 234567899 2027-08-16")
    write_file("theirs", "move 234567899 2027-06-28")
    check_concurrent(
      Command { decisions: "ours" }.line(),
      Command { decisions: "theirs", out: lost_outbox }.line(),
    )
  })
}

test "decisions that can't be read, or that would be saved over, stop the run" with scenarios {
  with_example(() => {
    expect decide("dismiss 12345\n\ndismiss 12345") == CommandResult {
      exit_code: 2,
      stderr: [1, 3]
        .map(line => "deferrals: decisions: line {line}: {decisions.Problem.bad_code}\n")
        .join(""),
    }

    expect Command { decisions: "missing" }.run().exit_code == 2
    expect decide("", Command { out: "decisions" })
      == refusal("decisions: it's one of the inputs, so it can't be saved to")
    expect read_file("grants") is none and read_file("outbox") is none
  })
}

const office_replies: List<Mail> = [
  Mail("ann@example.com", "Summons 410000004", "Please defer me to 5 April."),
  Mail(
    "bo@example.com",
    "Summons 410001374",
    "I'm abroad until 2 July. Please defer me to 5 July.",
  ),
  Mail("cy@example.com", "Summons 410002745", "Any week in April would be fine."),
  Mail("di@example.com", "Summons 410004114", "Please defer me to 3 May."),
  Mail("ed@example.com", "Automatic reply: Your summons", "I am away."),
  Mail("flo@example.com", "Summons 410006852", "Please defer me to 7 June."),
]

const thursday = """
  # Thursday's replies
  grant 410002745 2027-04-12 4937960ebf06ed81
  grant 410004113 2027-05-03 e2d16b754258eeb5  # she mistyped it

  move  410001374 2027-08-16
  dismiss e2ab24f92a4bd6b0
  grant 410006852 2027-03-08  # by phone
  """

test "the clerk grants, moves and dismisses, run after run" with scenarios {
  with_office(() => {
    write_mailbox(office_replies[..5])
    expect report_of(decide("")) == """
      Granted:
        Reply 1 [f94d1f67693db7f8] from ann@example.com, "Summons 410000004"
          410000004 Ann Lee: week of 2027-04-05, confirmation to ann@example.com
        Reply 2 [37234065266cf94e] from bo@example.com, "Summons 410001374"
          410001374 Bo Diaz: week of 2027-06-28 (asked for 2027-07-05), confirmation to bo@example.com

      Not matched:
        Reply 4 [e2d16b754258eeb5] from di@example.com, "Summons 410004114"
          the check digit of 410004114 is wrong
        Reply 5 [e2ab24f92a4bd6b0] from ed@example.com, "Automatic reply: Your summons"
          it's an automatic reply or a bounce

      Matched, but not granted:
        Reply 3 [4937960ebf06ed81] from cy@example.com, "Summons 410002745"
          410002745 Cy Park: it doesn't clearly ask for a new week

      5 replies: 2 granted, 0 granted before, 2 not matched, 1 matched but not granted, 0 dismissed
      """

    expect report_of(decide(thursday)) == """
      Decided by the clerk:
        Line 2: 410002745 Cy Park: week of 2027-04-12, confirmation to cy@example.com
        Line 3: 410004113 Di Shah: week of 2027-05-03, confirmation to di@example.com
        Line 5: 410001374 Bo Diaz: week of 2027-08-16 (moved from 2027-06-28), confirmation to bo@example.com
        Line 7: 410006852 Flo Kent: week of 2027-03-08, confirmation to flo@example.com

      5 replies: 0 granted, 2 granted before, 0 not matched, 0 matched but not granted, 3 dismissed
      """

    write_mailbox(office_replies)
    write_file("roll", office_roll.replace("410004113,Di Shah,di@example.com,2027-03-01\n", ""))
    write_file("blackouts", "{recess}2027-05-03")
    expect report_of(decide(thursday, Command { today: "2027-04-20" })) == """
      Matched, but not granted:
        Reply 6 [bb94f1204f019320] from flo@example.com, "Summons 410006852"
          410006852 Flo Kent: already deferred to the week of 2027-03-08

      6 replies: 0 granted, 2 granted before, 0 not matched, 1 matched but not granted, 3 dismissed
      """

    write_file("roll", office_roll)
    write_file("blackouts", recess)
    move_back = "move 410001374 2027-06-28\ndismiss f94d1f67693db7f8"
    expect report_of(decide(move_back, Command { today: "2027-04-21" })) == """
      Decided by the clerk:
        Line 1: 410001374 Bo Diaz: week of 2027-06-28 (moved from 2027-08-16), confirmation to bo@example.com

      Not matched:
        Reply 4 [e2d16b754258eeb5] from di@example.com, "Summons 410004114"
          the check digit of 410004114 is wrong
        Reply 5 [e2ab24f92a4bd6b0] from ed@example.com, "Automatic reply: Your summons"
          it's an automatic reply or a bounce

      Matched, but not granted:
        Reply 3 [4937960ebf06ed81] from cy@example.com, "Summons 410002745"
          410002745 Cy Park: already deferred to the week of 2027-04-12
        Reply 6 [bb94f1204f019320] from flo@example.com, "Summons 410006852"
          410006852 Flo Kent: already deferred to the week of 2027-03-08

      6 replies: 0 granted, 1 granted before, 2 not matched, 2 matched but not granted, 1 dismissed
      """

    expect recorded().size == 5 and confirmed().size == 7
    expect outgoing().filter(mail => mail.starts_with("bo@"))
      == ["06-28", "08-16", "06-28"].map(day => "bo@example.com: 410001374 2027-{day}")
  })
}

test "decisions come first, whatever the replies say" with scenarios {
  with_office(() => {
    write_file(
      "roll",
      """
        summons,juror_id,name,email,service_date
        410000004,,Ann Lee,ann@example.com,2027-03-01
        410001374,,Bo Diaz,bo@example.com,2027-03-01
        410002745,,Cy Park,,2027-03-01
        410004113,J7,Di Shah,di@example.com,2027-03-01
        410005482,J7,Di Shah,di@example.com,2027-03-01
        """,
    )
    write_mailbox([
      Mail("ann@example.com", "Summons 410000004", "I'm available from 3 May."),
      Mail("bo@example.com", "Summons 410001374", "Please defer me to 5 April."),
      Mail("bo@example.com", "Summons 410001374", "Sorry! Please defer me to 19 April."),
      Mail("park@example.net", "Summons 410002745", "Any week in August would be fine."),
      Mail("di@example.com", "Summons 410005482", "Please defer me to 10 May."),
    ])
    lines = """
      grant 410000004 2027-04-12
      dismiss 9b3aebad28c19936
      grant 410002745 2027-08-23 166b1441534e2c35
      grant 410004113 2027-06-07 0123456789abcdef
      """
    expect report_of(decide(lines)) == """
      Decided by the clerk:
        Line 1: 410000004 Ann Lee: week of 2027-04-12, confirmation to ann@example.com
        Line 3: 410002745 Cy Park: week of 2027-08-23, confirmation to park@example.net
        Line 4: 410004113 Di Shah: week of 2027-06-07, confirmation to di@example.com

      Granted:
        Reply 3 [6291a3db341540b8] from bo@example.com, "Summons 410001374"
          410001374 Bo Diaz: week of 2027-04-19, confirmation to bo@example.com

      Matched, but not granted:
        Reply 1 [6902bf831b07c5ce] from ann@example.com, "Summons 410000004"
          410000004 Ann Lee: already deferred to the week of 2027-04-12
        Reply 5 [9e19ac525d8c794b] from di@example.com, "Summons 410005482"
          410004113 Di Shah: already deferred to the week of 2027-06-07

      5 replies: 1 granted, 0 granted before, 0 not matched, 2 matched but not granted, 2 dismissed
      """
  })
}

test "every bad line is named, and nothing is saved or reported" with scenarios {
  with_office(() => {
    write_mailbox(office_replies[..1])
    refused = decide("""
      grant 410001374 2027-04-12
      grant 410002745 2027-04-13  # a Tuesday
      grant 410004113 2027-07-05  # blacked out
      grant 410005482 2027-08-30  # past six months
      grant 410006852 2027-03-01  # the original week
      grant 410008222 2027-04-12  # mistyped
      move 410009591 2027-04-12  # not on record
      dismiss 12345  # not a code
      move 410001374 2027-04-19  # the first line has this summons
      """)
    expect refused.exit_code == 2 and refused.stdout == ""
    expect refused.stderr.lines().map(line => line.trim_prefix("deferrals: decisions: ")) == [
      "line 2: that date isn't a Monday",
      "line 3: that week is blacked out",
      "line 4: that week isn't all within six months of the original date",
      "line 5: that week doesn't start after the original date",
      "line 6: that summons isn't on the roll",
      "line 7: that summons has no deferral on record",
      "line 8: a reply's code is 16 characters, each 0 to 9 or a to f",
      "line 9: an earlier line has the same summons number",
    ]
    expect read_file("grants") is none and read_file("outbox") is none

    expect report_of(decide("grant 410001374 2027-04-12")) == """
      Decided by the clerk:
        Line 1: 410001374 Bo Diaz: week of 2027-04-12, confirmation to bo@example.com

      Granted:
        Reply 1 [f94d1f67693db7f8] from ann@example.com, "Summons 410000004"
          410000004 Ann Lee: week of 2027-04-05, confirmation to ann@example.com

      1 reply: 1 granted, 0 granted before, 0 not matched, 0 matched but not granted, 0 dismissed
      """
  })
}

test "deferrals that an earlier version granted can be moved" with scenarios {
  with_office(() => {
    write_file("grants", earlier_record)
    write_mailbox([
      Mail("ann@example.com", "Summons 410000004", "I'm available from Thursday 8 April."),
      Mail("bo@example.com", "Summons 410001374", "Hi Sarah\nPlease defer me to 5 April."),
      Mail("cy@example.com", "Summons 410002745", "Please defer me to May '27."),
    ])
    lines = """
      grant 410000004 2027-04-05
      move 410001374 2027-08-23
      move 410002745 2027-05-03 78810869265bfec7
      """
    expect report_of(decide(lines, Command { today: "2027-04-04" })) == """
      Decided by the clerk:
        Line 2: 410001374 Bo Diaz: week of 2027-08-23 (moved from 2027-04-05), confirmation to bo@example.com
        Line 3: 410002745 Cy Park: week of 2027-05-03 (moved from 2027-05-24), confirmation to cy@example.com

      3 replies: 0 granted, 2 granted before, 0 not matched, 0 matched but not granted, 1 dismissed
      """
    expect confirmed() == ["410001374 2027-08-23", "410002745 2027-05-03"]
  })
}

fn printed_by_sender() -> Text { report_of(Command { by_sender: true }.run()) }

const unnumbered_replies: List<Mail> = [
  Mail("ann@example.com", "Jury duty", "Please defer me to 5 April."),
  Mail("Bo Diaz <Bo@Example.COM>", "Summons 390000008", "Please defer me to 12 July."),
  Mail("cy@example.com", "Jury duty", "Any week in April would be fine."),
  Mail("di@example.net", "Jury duty", "Please defer me to 3 May."),
  Mail("ann@example.com", "Jury duty", "Please defer me to 19 April."),
]

test "a reply is matched by its sender, and the deferral stands without the option" with scenarios {
  with_office(() => {
    write_mailbox(unnumbered_replies[..4])
    expect printed_by_sender() == """
      Granted:
        Reply 1 from ann@example.com, "Jury duty"
          410000004 Ann Lee: week of 2027-04-05, confirmation to ann@example.com (matched by sender)
        Reply 2 from Bo@Example.COM, "Summons 390000008"
          410001374 Bo Diaz: week of 2027-06-28 (asked for 2027-07-12), confirmation to bo@example.com (matched by sender)

      Not matched:
        Reply 4 from di@example.net, "Jury duty"
          it has no summons number

      Matched, but not granted:
        Reply 3 from cy@example.com, "Jury duty"
          410002745 Cy Park: it doesn't clearly ask for a new week (matched by sender)

      4 replies: 2 granted, 0 granted before, 1 not matched, 1 matched but not granted
      """

    write_mailbox(unnumbered_replies)
    expect printed_by_sender() == """
      Not matched:
        Reply 4 from di@example.net, "Jury duty"
          it has no summons number

      Matched, but not granted:
        Reply 3 from cy@example.com, "Jury duty"
          410002745 Cy Park: it doesn't clearly ask for a new week (matched by sender)
        Reply 5 from ann@example.com, "Jury duty"
          410000004 Ann Lee: already deferred to the week of 2027-04-05 (matched by sender)

      5 replies: 0 granted, 2 granted before, 1 not matched, 2 matched but not granted
      """

    write_mailbox(
      unnumbered_replies[..3]
        + [Mail("bo@example.com", "Summons 410001374", "Please defer me to 3 May.")]
    )
    expect sort_replies().stdout.trim_suffix("\n") == """
      Not matched:
        Reply 1 from ann@example.com, "Jury duty"
          it has no summons number
        Reply 2 from Bo@Example.COM, "Summons 390000008"
          390000008 isn't on the roll
        Reply 3 from cy@example.com, "Jury duty"
          it has no summons number

      Matched, but not granted:
        Reply 4 from bo@example.com, "Summons 410001374"
          410001374 Bo Diaz: already deferred to the week of 2027-06-28

      4 replies: 0 granted, 0 granted before, 3 not matched, 1 matched but not granted
      """

    expect recorded().size == 2
    expect outgoing()
      == ["ann@example.com: 410000004 2027-04-05", "bo@example.com: 410001374 2027-06-28"]
  })
}

test "an address that has several summonses matches nobody" with scenarios {
  with_office(() => {
    write_file(
      "roll",
      """
        summons,juror_id,name,email,service_date
        410000004,,Ann Lee,home@example.com,2027-03-01
        410001374,,Bo Diaz,Home@example.com,2027-03-01
        410002745,J7,Cy Park,cy@example.com,2027-03-01
        410004113,J7,Cy Park,cy@example.com,2027-03-01
        410005482,,Ed Ray,ed@example.com,2027-03-01
        """,
    )
    write_mailbox([
      Mail("home@example.com", "Summons 410000004", "Please defer me to 5 April."),
      Mail("home@example.com", "Jury duty", "Please defer me to 12 April."),
      Mail("cy@example.com", "Jury duty", "Please defer me to 3 May."),
      Mail("ed@example.com", "Jury duty", "I'm available from Thursday 8 April."),
    ])
    expect printed_by_sender() == """
      Granted:
        Reply 1 from home@example.com, "Summons 410000004"
          410000004 Ann Lee: week of 2027-04-05, confirmation to home@example.com
        Reply 4 from ed@example.com, "Jury duty"
          410005482 Ed Ray: week of 2027-04-12, confirmation to ed@example.com (matched by sender)

      Not matched:
        Reply 2 from home@example.com, "Jury duty"
          it has no summons number
        Reply 3 from cy@example.com, "Jury duty"
          it has no summons number

      4 replies: 2 granted, 0 granted before, 2 not matched, 0 matched but not granted
      """
  })
}

test "a number comes before the sender, and only the address in From counts" with scenarios {
  with_office(() => {
    write_mailbox([
      Mail("ann@example.com", "Summons 410001374", "Please defer me to 5 April."),
      Mail(
        "ann@example.com",
        "Jury duty",
        "Please defer me to 12 April.\n\n> Your summons number is 410002745.",
      ),
      Mail("di@example.com", "Automatic reply: Jury duty", "Please defer me to 3 May."),
      Mail {
        sender: "\"di@example.com\" <other@example.net>",
        subject: "Jury duty",
        text: "Please defer me to 3 May.",
        other_headers: "Reply-To: di@example.com\n",
      },
      Mail("di+jury@example.com", "Jury duty", "Please defer me to 3 May."),
      Mail("ann@example.com", "Jury duty", "Please defer me to 15 February."),
      Mail("ann@example.com", "Jury duty", "Please defer me to 10 May."),
    ])
    expect printed_by_sender() == """
      Granted:
        Reply 1 from ann@example.com, "Summons 410001374"
          410001374 Bo Diaz: week of 2027-04-05, confirmation to bo@example.com
        Reply 2 from ann@example.com, "Jury duty"
          410002745 Cy Park: week of 2027-04-12, confirmation to cy@example.com
        Reply 7 from ann@example.com, "Jury duty"
          410000004 Ann Lee: week of 2027-05-10, confirmation to ann@example.com (matched by sender)

      Not matched:
        Reply 3 from di@example.com, "Automatic reply: Jury duty"
          it's an automatic reply or a bounce
        Reply 4 from other@example.net, "Jury duty"
          it has no summons number
        Reply 5 from di+jury@example.com, "Jury duty"
          it has no summons number

      Matched, but not granted:
        Reply 6 from ann@example.com, "Jury duty"
          410000004 Ann Lee: it asks for the week of 2027-02-15, which is before the service date (matched by sender)

      7 replies: 3 granted, 0 granted before, 3 not matched, 1 matched but not granted
      """
  })
}

test "the clerk's decisions hold for a reply that's matched by its sender" with scenarios {
  with_office(() => {
    write_mailbox([
      Mail("ann@example.com", "Jury duty", "Please defer me to 5 April."),
      Mail("bo@example.com", "Jury duty", "Please defer me to 12 April."),
      Mail("cy@example.com", "Jury duty", "Please defer me to 3 May."),
    ])
    lines = "dismiss 5131a103a6cf48da\ngrant 410001374 2027-06-07\n"
    expect report_of(decide(lines, Command { by_sender: true })) == """
      Decided by the clerk:
        Line 2: 410001374 Bo Diaz: week of 2027-06-07, confirmation to bo@example.com

      Granted:
        Reply 3 [4ab8f154d8a8de19] from cy@example.com, "Jury duty"
          410002745 Cy Park: week of 2027-05-03, confirmation to cy@example.com (matched by sender)

      Matched, but not granted:
        Reply 2 [a11bdd379c0cd933] from bo@example.com, "Jury duty"
          410001374 Bo Diaz: already deferred to the week of 2027-06-07 (matched by sender)

      3 replies: 1 granted, 0 granted before, 0 not matched, 1 matched but not granted, 1 dismissed
      """
  })
}

test "a run by sender and one by number at once give the juror one deferral" with scenarios {
  set_time_limit(120s)
  with_office(() => {
    write_mailbox(unnumbered_replies[..1])
    write_file("more", "From -\n\nDefer 410000004 to 7 June\n")
    check_concurrent(Command { by_sender: true }.line(), Command { mailbox: "more" }.line())
  })
}

test "a bounce, or a damaged, deleted or office's message, isn't matched by sender" with scenarios {
  with_office(() => {
    write_file("roll", "{office_roll}\n123456782,Jo Clerk,jury@court.example,2027-03-01\n")
    request = "\n\nPlease defer me to 5 April.\n"
    (mail, doubt) = each(
      ("From: ann@example.com\nReturn-Path: <>{request}", replies.Doubt.automatic),
      ("From: ann@example.com{request}Ann", replies.Doubt.damaged),
      ("From: ann@example.com\nX-Status: D{request}", replies.Doubt.deleted),
      ("From: jury@court.example{request}", replies.Doubt.from_office),
    )
    write_file("replies", "From -\n{mail}")
    expect printed_by_sender().lines()[2] == "    {doubt.message}" and recorded() == []
  })
}

test "a reply about someone else doesn't defer its sender" with scenarios {
  with_office(() => {
    write_file("roll", "{office_roll}\n410010962,Ida Fox,ida@example.com,2027-03-01\n")
    request = "Please move it to 5 April."
    signed = "{request}\n\nSpringfield, IL 62704-1234"
    quoting = "\n\n> Your summons number is"
    write_mailbox([
      Mail("ann@example.com", "Jury duty", "I write for my husband. {signed}{quoting} 410001374."),
      Mail(
        "cy@example.com",
        "Jury duty",
        "I write for my parents, 4100-0000-4 and 4100-0137-4. {request}",
      ),
      Mail("ann@example.com", "Jury duty", "{request}{quoting} 410000004.{quoting} 410001374."),
      Mail(
        "di@example.com",
        "Summons 410001375",
        "I am writing for my father, Bo Diaz. Could it be moved to 5 April?",
      ),
      Mail("cy@example.com", "Summons 410002746", request),
      Mail("ed@example.com", "Jury duty", "{request}\n\n4100 0137 4\n555 0100"),
      Mail("ed@example.com", "Jury duty", "{request}{quoting} 410010962."),
      Mail("flo@example.com", "Jury duty", "{signed}{quoting} 410006852."),
      Mail("gus@example.com", "Jury duty", signed),
      Mail("hal@example.com", "Summons 390000008", request),
      Mail("ann@example.com", "Jury duty", "I write for my husband. {request}{quoting} 410001374."),
    ])
    expect printed_by_sender() == """
      Granted:
        Reply 8 from flo@example.com, "Jury duty"
          410006852 Flo Kent: week of 2027-04-05, confirmation to flo@example.com (matched by sender)
        Reply 9 from gus@example.com, "Jury duty"
          410008221 Gus Hall: week of 2027-04-05, confirmation to gus@example.com (matched by sender)
        Reply 10 from hal@example.com, "Summons 390000008"
          410009591 Hal Moss: week of 2027-04-05, confirmation to hal@example.com (matched by sender)
        Reply 11 from ann@example.com, "Jury duty"
          410001374 Bo Diaz: week of 2027-04-05, confirmation to bo@example.com

      Not matched:
        Reply 1 from ann@example.com, "Jury duty"
          the check digit of 627041234 is wrong
        Reply 2 from cy@example.com, "Jury duty"
          it has two summons numbers, 410000004 and 410001374
        Reply 3 from ann@example.com, "Jury duty"
          it has two summons numbers, 410000004 and 410001374
        Reply 4 from di@example.com, "Summons 410001375"
          the check digit of 410001375 is wrong
        Reply 5 from cy@example.com, "Summons 410002746"
          the check digit of 410002746 is wrong
        Reply 6 from ed@example.com, "Jury duty"
          it has no summons number
        Reply 7 from ed@example.com, "Jury duty"
          the check digit of 410010962 is wrong

      11 replies: 4 granted, 0 granted before, 7 not matched, 0 matched but not granted
      """
  })
}

test "a reply that was granted doesn't defer whoever has its address later" with scenarios {
  with_office(() => {
    mailbox: List<Mail> = [
      Mail("home@example.com", "Summons 410000004", "Please defer me to 5 April."),
      Mail("bo@example.com", "Jury duty", "Please defer me to 12 April."),
      Mail("home@example.com", "Jury duty", "Please defer me to 3 May."),
    ]
    write_file(
      "roll",
      """
        summons,name,email,service_date
        410000004,Ann Lee,home@example.com,2027-03-01
        410001374,Bo Diaz,bo@example.com,2027-03-01
        410002745,Cy Park,home@example.com,2027-03-01
        """,
    )
    write_mailbox(mailbox[..2])
    expect printed_by_sender() == """
      Granted:
        Reply 1 from home@example.com, "Summons 410000004"
          410000004 Ann Lee: week of 2027-04-05, confirmation to home@example.com
        Reply 2 from bo@example.com, "Jury duty"
          410001374 Bo Diaz: week of 2027-04-12, confirmation to bo@example.com (matched by sender)

      2 replies: 2 granted, 0 granted before, 0 not matched, 0 matched but not granted
      """

    write_file(
      "roll",
      """
        summons,name,email,service_date
        410002745,Cy Park,home@example.com,2027-03-01
        410004113,Bo Diaz,bo@example.com,2027-03-01
        """,
    )
    write_mailbox(mailbox)
    expect printed_by_sender() == """
      Granted:
        Reply 3 from home@example.com, "Jury duty"
          410002745 Cy Park: week of 2027-05-03, confirmation to home@example.com (matched by sender)

      Not matched:
        Reply 1 from home@example.com, "Summons 410000004"
          410000004 isn't on the roll
        Reply 2 from bo@example.com, "Jury duty"
          it has no summons number

      3 replies: 1 granted, 0 granted before, 2 not matched, 0 matched but not granted
      """
  })
}

test "a second file of blackouts doesn't cancel the first" with scenarios {
  with_office(() => {
    write_mailbox([Mail("ann@example.com", "Summons 410000004", "Please defer me to 12 July.")])
    write_file("winter", "2027-12-27\n")
    refused = run_command(Command {}.line() + " --blackouts winter")
    expect refused.exit_code == 2 and refused.stdout == ""
    expect refused.stderr.contains("--blackouts")
    expect sort_replies().stdout.lines()[2]
      == "    410000004 Ann Lee: week of 2027-06-28 (asked for 2027-07-12), confirmation to ann@example.com"
  })
}

test "any option that's given twice is named, and nothing is saved or reported" with scenarios {
  with_example(() => {
    write_file("decisions", "")
    command = Command { decisions: "decisions", by_sender: true }
    for option in command.options() {
      for again in [option, option.replace(" ", "=")] {
        refused = run_command("{again} {command.line()}")
        expect refused.exit_code == 2 and refused.stdout == ""
        expect refused.stderr.contains("{option.cut(' ').0} was given twice")
        expect read_file("grants") is none and read_file("outbox") is none
      }
    }
  })
}

fn write_record(numbers: [Str]) {
  rows = numbers.map(it => "{it},,Kim,kim@example.com,2027-03-01,,2027-04-05,,written,\n")
  write_file("grants", Ledger(samples.empty_roll).to_csv() + rows.join(""))
}

test "an altered summons in the record stops the run" with scenarios {
  with_office(() => {
    write_mailbox([Mail("ann@example.com", "Summons 410000004", "Please defer me to 3 May.")])
    for altered in ["4100-0000-4", "4.1E+08", "410000004 ", "410001000", ""] {
      for (numbers, line) in [([altered, "12345674"], 2), (["12345674", altered], 3)] {
        write_record(numbers)
        saved = read_file("grants")
        expect sort_replies() == refusal(
          "grants: line {line}: a summons number has to be just digits, with a right check digit"
        )
        expect read_file("grants") == saved and read_file("outbox") is none
      }
    }
  })
}

test "a juror_id that's added later counts, whichever file has lost its zeros" with scenarios {
  with_office(() => {
    (on_record, on_roll) = (each("012345674", "12345674"), each("012345674", "12345674"))
    write_record([on_record])
    write_file(
      "roll",
      """
        summons,juror_id,name,email,service_date
        {on_roll},J7,Kim,kim@example.com,2027-03-01
        345678908,J7,Kim,kim@example.com,2027-03-08
        """,
    )
    write_replies(["Defer 345678908 to 3 May"])
    expect sort_replies().stdout.lines()[2]
      == "    {on_record} Kim: already deferred to the week of 2027-04-05"
    expect decide("grant 345678908 2027-05-03").exit_code == 2 and recorded().size == 1
  })
}

test "a form's field number isn't granted as the day" with scenarios {
  with_office(() => {
    write_mailbox([
      Mail(
        "ann@example.com",
        "Summons 410000004",
        "Preference 1: June 14th\nPreference 2: June 21st",
      ),
      Mail("bo@example.com", "Summons 410001374", "Preferred week 1: June 7, 2027"),
      Mail("cy@example.com", "Summons 410002745", "Preference 1 - June 14th"),
      Mail(
        "di@example.com",
        "Summons 410004113",
        "Please defer me to May - 2 of my staff are off in March.",
      ),
      Mail("ed@example.com", "Summons 410005482", "Preference: June 14th"),
      Mail("flo@example.com", "Summons 410006852", "Please defer me to 5-Apr-2027."),
      Mail("gus@example.com", "Summons 410008221", "Please defer me to 12\nApril."),
      Mail(
        "hal@example.com",
        "Summons 410009591",
        "Please defer me to 3 May - 2 of my staff are off in March.",
      ),
    ])
    expect sort_replies().stdout.trim_suffix("\n") == """
      Granted:
        Reply 5 from ed@example.com, "Summons 410005482"
          410005482 Ed Ray: week of 2027-06-14, confirmation to ed@example.com
        Reply 6 from flo@example.com, "Summons 410006852"
          410006852 Flo Kent: week of 2027-04-05, confirmation to flo@example.com
        Reply 7 from gus@example.com, "Summons 410008221"
          410008221 Gus Hall: week of 2027-04-12, confirmation to gus@example.com
        Reply 8 from hal@example.com, "Summons 410009591"
          410009591 Hal Moss: week of 2027-05-03, confirmation to hal@example.com

      Matched, but not granted:
        Reply 1 from ann@example.com, "Summons 410000004"
          410000004 Ann Lee: it doesn't clearly ask for a new week
        Reply 2 from bo@example.com, "Summons 410001374"
          410001374 Bo Diaz: it doesn't clearly ask for a new week
        Reply 3 from cy@example.com, "Summons 410002745"
          410002745 Cy Park: it doesn't clearly ask for a new week
        Reply 4 from di@example.com, "Summons 410004113"
          410004113 Di Shah: it doesn't clearly ask for a new week

      8 replies: 4 granted, 0 granted before, 0 not matched, 4 matched but not granted
      """
  })
}

// A plain model of the whole command, for the sample roll and the example's blackouts. It counts
// weeks from the one of 1 March 2027, and its last week is the last that's within six months.
table Summons | digits: Str | person: Str | address: Str      | own_week: Int | last_week: Int {
  ann         | "123456782" | "Ann"       | "ann@example.com" | 0             | 25
  ann_anew    | "345678908" | "Ann"       | "ann@example.com" | 5             | 30
  bo          | "234567899" | "Bo"        | "bo@example.com"  | 0             | 26
  cy          | "012345674" | "Cy"        | ""                | 1             | 26
  mistyped    | "123456783" | ""          | ""                | 0             | 0
}

type Week = Int where -2 <= it <= 32

type Step =
  | ask(Summons, Week)
  | ask_from(Summons, Week)
  | doubt(Summons, Week)
  | wait_until(Week)
  | sort
  | sort_without_outbox
  | send

type Steps = List<Step> where it.size <= 16

// The day that's written is so many days after the Monday of the week that's meant.
table Wording | words: Str              | days: Int {
  asks        | "Please defer me to"    | 0
  asks_from   | "I'm available from"    | -4
  doubts      | "I doubt I could serve" | 0
}

// The roll has Ann's address for both of her summonses, and so only Bo's for exactly one.
table Sender | address: Str {
  home       | "home@example.com"
  ann        | "ann@example.com"
  bo         | "bo@example.com"
  bo_shouted | "BO@Example.com"
}

data ModelReply { summons: Summons?, week: Week, wording: Wording, sender: Sender = :home }
data ModelDeferral { summons: Summons, address: Text, week: Int, reply: Int?, unmailed: List<Int> }

// Whose reply it is, and whether that goes by its sender.
fn model_match(reply: ModelReply, by_sender: Bool) -> (Summons, Bool)? {
  if reply.summons is some(summons) {
    return if summons is :mistyped { none } else { (summons, false) }
  }

  if by_sender and reply.sender is :bo | :bo_shouted { (Summons.bo, true) } else { none }
}

fn model_address(summons: Summons, reply: ModelReply?) -> Text? {
  if summons.address != "" { "{summons.address}" } else { "{(try reply).sender.address}" }
}

// A line of the decisions names a reply by its place in the mailbox.
type Place = Int where 0 <= it <= 3
type ModelLine = grant(Summons, Week, Place?) | move(Summons, Week, Place?) | dismiss(Place)

fn ModelLine.reply(self) -> Int? {
  match self {
    :grant(_, _, place) | :move(_, _, place) => place.map(at => Int(at))
    :dismiss(place) => Int(place)
  }
}

fn monday_of(week: Int) -> Date {
  date("2027-03-01").plus_days(7 * week) else panic("that's in 2027")
}

fn model_allowed(summons: Summons, this_week: Int) -> List<Int> {
  var allowed = List<Int>()
  for week in max(this_week, summons.own_week) + 1..=summons.last_week {
    if week is not 4 | 18..=23 { allowed.push(week) }
  }

  allowed
}

fn model_week(reply: ModelReply, summons: Summons, this_week: Int) -> Int? {
  written_week = if reply.wording is :asks_from { reply.week - 1 } else { reply.week }
  if reply.wording is :doubts or written_week <= summons.own_week { return none }
  allowed = model_allowed(summons, this_week)
  if reply.wording is :asks_from { return allowed.first_where(week => week >= reply.week) }
  allowed.min_by(week => ((week - reply.week).abs(), -week))
}

// Returns the lines that the report gives as decided, and the positions of the bad ones.
fn model_decide(
  lines: [ModelLine],
  mailbox: [ModelReply],
  this_week: Int,
  edit deferrals: List<ModelDeferral>,
) -> (List<Text>, List<Int>) {
  var decided = List<Text>(), bad = List<Int>(), named = List<Summons>()
  for at, line in lines {
    (summons, week) = match line {
      :grant(summons, week, _) | :move(summons, week, _) => (summons, Int(week))
      :dismiss(_) => continue
    }

    is_repeated = named.has(summons)
    named.push(summons)
    if not is_repeated and deferrals.any(it => it.summons == summons and it.week == week) {
      continue
    }

    named_reply = if line.reply() is some(place) and place < mailbox.size {
      some(mailbox[place])
    } else {
      none
    }

    if is_repeated or not model_allowed(summons, this_week).has(week) {
      bad.push(at)
    } else if line is :grant(_, _, _)
        and model_address(summons, named_reply) is some(address)
        and not deferrals.any(it => it.summons.person == summons.person) {
      deferrals.push(ModelDeferral { summons, address, week, reply: none, unmailed: [week] })
      decided.push("  Line {at + 1}")
    } else if line is :move(_, _, _)
        and deferrals.find_where(it => it.summons == summons and it.week > this_week) is some(row) {
      deferrals[row].week = week
      deferrals[row].unmailed.push(week)
      decided.push("  Line {at + 1}")
    } else {
      bad.push(at)
    }
  }

  (decided, bad)
}

// Returns the report's headings, each followed by the replies that it lists.
fn model_run(
  mailbox: [ModelReply],
  dismissed: [Int],
  by_sender: Bool,
  this_week: Int,
  edit deferrals: List<ModelDeferral>,
) -> List<Text> {
  var granted = List<Text>(), not_matched = List<Text>(), not_granted = List<Text>()
  for index, reply in mailbox {
    if dismissed.has(index) { continue }
    var line = "  Reply {index + 1} from {reply.sender.address}, \"Number {index + 1}\""
    (summons, is_by_sender) = model_match(reply, by_sender) else {
      not_matched.push(line)
      continue
    }

    if is_by_sender { line.add(sender_note) }
    if deferrals.first_where(it => it.summons.person == summons.person) is some(earlier) {
      if earlier.reply != index { not_granted.push(line) }
    } else if model_week(reply, summons, this_week) is some(week) {
      address = model_address(summons, reply) else panic("every reply has a sender")
      deferrals.push(ModelDeferral { summons, address, week, reply: index, unmailed: [week] })
      granted.push(line)
    } else {
      not_granted.push(line)
    }
  }

  under("Granted:", granted)
    + under("Not matched:", not_matched)
    + under("Matched, but not granted:", not_granted)
}

fn under(heading: Text, lines: List<Text>) -> List<Text> {
  if lines.is_empty() { [] } else { [heading] + lines }
}

fn ModelReply.mail(self, index: Int) -> Mail {
  day = monday_of(@week).plus_days(@wording.days) else panic("that's in 2027")
  number = if @summons is some(summons) { "Summons {summons.digits}. " } else { "" }
  Mail(@sender.address, "Number {index + 1}", "{number}{@wording.words} {day}.")
}

const sender_note = " (matched by sender)"

// The report's headings, its replies without their codes, and the numbers of the clerk's lines. A
// reply's heading is given the note from the line under it.
fn listed_in(printed: Str) -> List<Text> {
  var listed = List<Text>()
  for line in printed.lines() {
    if line.ends_with(sender_note) { listed[listed.size - 1].add(sender_note) }
    if line.starts_with("  Line") { listed.push(line.cut(':').0) }
    if line.ends_with(":") or line.starts_with("  Reply") {
      listed.push(line.cut_text(" [").0 + (line.cut(']').1 else ""))
    }
  }

  listed
}

// The decisions file, where a reply that hasn't come yet has a code that no reply has.
fn model_decisions(lines: [ModelLine]) -> Text {
  codes = mbox.parse(read_file("replies") else "")
    .map(message => replies.read(message, samples.office()).fingerprint())
  var text = ""
  for line in lines {
    code = line.reply().map(at => "{codes.get(at) else "0123456789abcdef"}") else ""
    text.add(match line {
      :grant(summons, week, _) => "grant {summons.digits} {monday_of(week)} {code}\n"
      :move(summons, week, _) => "move {summons.digits} {monday_of(week)} {code}\n"
      :dismiss(_) => "dismiss {code}\n"
    })
  }

  text
}

data Model {
  mailbox: List<ModelReply> = [],
  lines: List<ModelLine>? = none,  // none if the clerk keeps no decisions
  deferrals: List<ModelDeferral> = [],
  by_sender: Bool = false,
  this_week: Int = -8,
  due: List<Text> = [],   // the mails that there should have been so far
  sent: List<Text> = [],  // those that were taken from the outbox
}

fn Model.play(edit self, step: Step) {
  match step {
    :ask(summons, week) => @mailbox.push(ModelReply { summons, week, wording: :asks })
    :ask_from(summons, week) => @mailbox.push(ModelReply { summons, week, wording: :asks_from })
    :doubt(summons, week) => @mailbox.push(ModelReply { summons, week, wording: :doubts })
    :wait_until(week) => @this_week = max(@this_week, week)
    :send => {
      @sent.append(outgoing())
      scenarios.remove_file("outbox")
    }
    :sort => @check_run(has_outbox: true)
    :sort_without_outbox => @check_run(has_outbox: false)
  }
}

fn Model.run_command(self, has_outbox: Bool) -> CommandResult {
  var mails = List<Mail>()
  for index, reply in @mailbox { mails.push(reply.mail(index)) }
  write_mailbox(mails)

  var command = Command { today: "{monday_of(@this_week)}", by_sender: @by_sender }
  if not has_outbox { command.out = lost_outbox }
  if @lines is some(lines) { decide(model_decisions(lines), command) } else { command.run() }
}

fn Model.check_run(edit self, has_outbox: Bool) {
  before = (read_file("grants"), read_file("outbox"))
  run = @run_command(has_outbox)
  lines = @lines else []
  var deferrals = @deferrals
  (decided, bad) = model_decide(lines, @mailbox, @this_week, edit deferrals)
  if not bad.is_empty() {
    expect run.exit_code == 2 and run.stdout == ""
    expect run.stderr.lines().map(line => "{line.split(':').get(2) else ""}")
      == bad.map(at => " line {at + 1}")
    expect (read_file("grants"), read_file("outbox")) == before

    // The clerk takes those lines out, and tries again.
    var kept = copy lines
    for at in reverse bad { _ = kept.remove(at) }
    @lines = kept
    @check_run(has_outbox)
    return
  }

  expect run.exit_code == if has_outbox { 0 } else { 3 }
  dismissed = lines.filter_map(line => line.reply())
  expect listed_in(run.stdout)
    == under("Decided by the clerk:", decided)
      + model_run(@mailbox, dismissed, @by_sender, @this_week, edit deferrals)
  expect recorded().map(grant => (grant.summons, grant.granted_week))
    == deferrals.map(it => ("{it.summons.digits}", monday_of(it.week)))
  if has_outbox {
    for edit it in deferrals {
      for week in replace(edit it.unmailed, []) {
        @due.push("{it.address}: {it.summons.digits} {monday_of(week)}")
      }
    }

    mails = @sent + outgoing()
    expect mails == @due
    for grant in recorded() {
      expect mails.last_where(mail => mail.contains(grant.summons))
        == "{grant.email}: {grant.summons} {grant.granted_week}"
    }
  }

  @deferrals = deferrals
}

test "the command agrees with a plain model, run after run" (steps: Steps) with scenarios {
  set_time_limit(120s)
  with_example(() => {
    write_file("roll", samples.roll_text)
    var model = Model {}
    for step in steps + [:sort, :send, :sort] { model.play(step) }
  })
}

// In each round something happens, and then the clerk writes the decisions anew and runs the tool.
type ModelLines = List<ModelLine> where it.size <= 4
data Round { step: Step, lines: ModelLines, has_outbox: Bool }
type Rounds = List<Round> where it.size <= 6

test "the command agrees with the model as the clerk decides" (rounds: Rounds) with scenarios {
  set_time_limit(120s)
  with_example(() => {
    write_file("roll", samples.roll_text)
    var model = Model {}
    model.play(:ask(:bo, 7))
    model.play(:sort_without_outbox)
    for round in rounds {
      model.play(round.step)
      model.lines = round.lines
      model.check_run(round.has_outbox)
    }

    for step in [Step.sort, :send, :sort] { model.play(step) }
  })
}

// In each round a reply comes from any address, and the office may or may not use --by-sender.
data SenderRound { reply: ModelReply, by_sender: Bool, lines: ModelLines?, has_outbox: Bool }
type SenderRounds = List<SenderRound> where it.size <= 6

test "the command agrees with the model by sender" (rounds: SenderRounds) with scenarios {
  set_time_limit(120s)
  with_example(() => {
    write_file("roll", samples.roll_text)
    var model = Model {}
    for round in rounds {
      model.mailbox.push(round.reply)
      model.by_sender = round.by_sender
      model.lines = round.lines
      model.check_run(round.has_outbox)
    }

    for by_sender in [true, false] {
      model.by_sender = by_sender
      model.play(:sort)
    }
  })
}
