// The clerk's grants, moves and dismissals.
import server/scenarios { CommandResult, read_file, write_file }
import ../decisions
import ./harness {
  Command, Mail, confirmed, decide, earlier_record, example_stamps, office_roll, outgoing, recess,
  recorded, refusal, report_of, with_example, with_office, write_mailbox,
}

// The code that a report gives for this reply.
fn code_in(printed: Str, number: Int) -> Text {
  (printed.cut_text("  Reply {number} [").1 else panic("it's listed")).cut(']').0
}

test "a dismissed reply is only counted, until its line is removed" with scenarios {
  with_example(() => {
    first = decide("").stdout
    expect first.ends_with("2 matched but not granted, 0 dismissed\n")
    expect recorded()[0].reply_code == code_in(first, 1)

    codes = [1, 3, 4, 5].map(number => code_in(first, number)) + ["0123456789abcdef"]
    expect decide(codes.map(code => "dismiss {code}\n").join("")) == CommandResult {
      stdout: "5 replies: 0 granted, 1 granted before, 0 not matched, 0 matched but not granted, 4 dismissed\n",
    }

    expect decide("").stdout
      .ends_with("2 granted before, 1 not matched, 2 matched but not granted, 0 dismissed\n")
    expect confirmed() == example_stamps
  })
}

test "the clerk's grant comes before any reply, and is confirmed once" with scenarios {
  with_example(() => {
    line = "# By phone\ngrant 123456782 2027-06-07"
    printed = decide(line).stdout
    expect printed.lines()[..4] == [
      "Decided by the clerk:",
      "  Line 2: 123456782 Ann Lee: week of 2027-06-07, confirmation to ann@example.com",
      "",
      "Granted:",
    ]
    expect printed.count("Ann Lee: already deferred to the week of 2027-06-07") == 2
    expect not decide(line).stdout.contains("Decided")
    expect confirmed() == ["123456782 2027-06-07", "234567899 2027-06-28"]
  })
}

const office_replies: List<Mail> = [
  Mail("ann@example.com", "Summons 410000004", "Please defer me to 5 April."),
  Mail(
    "bo@example.com",
    "Summons 410001374",
    "I'm abroad until 2 July. Please defer me to 5 July.",
  ),
  Mail("cy@example.com", "Summons 410002745", "Any week in April would be fine."),
  Mail("di@example.com", "Summons 410004114", "Please defer me to 3 May."),
  Mail("ed@example.com", "Automatic reply: Your summons", "I am away."),
  Mail("flo@example.com", "Summons 410006852", "Please defer me to 7 June."),
]

const thursday = """
  # Thursday's replies
  grant 410002745 2027-04-12 4937960ebf06ed81
  grant 410004113 2027-05-03 e2d16b754258eeb5  # she mistyped it

  move  410001374 2027-08-16
  dismiss e2ab24f92a4bd6b0
  grant 410006852 2027-03-08  # by phone
  """

test "the clerk grants, moves and dismisses, run after run" with scenarios {
  with_office(() => {
    write_mailbox(office_replies[..5])
    expect report_of(decide("")) == """
      Granted:
        Reply 1 [f94d1f67693db7f8] from ann@example.com, "Summons 410000004"
          410000004 Ann Lee: week of 2027-04-05, confirmation to ann@example.com
        Reply 2 [37234065266cf94e] from bo@example.com, "Summons 410001374"
          410001374 Bo Diaz: week of 2027-06-28 (asked for 2027-07-05), confirmation to bo@example.com

      Not matched:
        Reply 4 [e2d16b754258eeb5] from di@example.com, "Summons 410004114"
          the check digit of 410004114 is wrong
        Reply 5 [e2ab24f92a4bd6b0] from ed@example.com, "Automatic reply: Your summons"
          it's an automatic reply or a bounce

      Matched, but not granted:
        Reply 3 [4937960ebf06ed81] from cy@example.com, "Summons 410002745"
          410002745 Cy Park: it doesn't clearly ask for a new week

      5 replies: 2 granted, 0 granted before, 2 not matched, 1 matched but not granted, 0 dismissed
      """

    expect report_of(decide(thursday)) == """
      Decided by the clerk:
        Line 2: 410002745 Cy Park: week of 2027-04-12, confirmation to cy@example.com
        Line 3: 410004113 Di Shah: week of 2027-05-03, confirmation to di@example.com
        Line 5: 410001374 Bo Diaz: week of 2027-08-16 (moved from 2027-06-28), confirmation to bo@example.com
        Line 7: 410006852 Flo Kent: week of 2027-03-08, confirmation to flo@example.com

      5 replies: 0 granted, 2 granted before, 0 not matched, 0 matched but not granted, 3 dismissed
      """

    write_mailbox(office_replies)
    write_file("roll", office_roll.replace("410004113,Di Shah,di@example.com,2027-03-01\n", ""))
    write_file("blackouts", "{recess}2027-05-03")
    expect report_of(decide(thursday, Command { today: "2027-04-20" })) == """
      Matched, but not granted:
        Reply 6 [bb94f1204f019320] from flo@example.com, "Summons 410006852"
          410006852 Flo Kent: already deferred to the week of 2027-03-08

      6 replies: 0 granted, 2 granted before, 0 not matched, 1 matched but not granted, 3 dismissed
      """

    write_file("roll", office_roll)
    write_file("blackouts", recess)
    move_back = "move 410001374 2027-06-28\ndismiss f94d1f67693db7f8"
    expect report_of(decide(move_back, Command { today: "2027-04-21" })) == """
      Decided by the clerk:
        Line 1: 410001374 Bo Diaz: week of 2027-06-28 (moved from 2027-08-16), confirmation to bo@example.com

      Not matched:
        Reply 4 [e2d16b754258eeb5] from di@example.com, "Summons 410004114"
          the check digit of 410004114 is wrong
        Reply 5 [e2ab24f92a4bd6b0] from ed@example.com, "Automatic reply: Your summons"
          it's an automatic reply or a bounce

      Matched, but not granted:
        Reply 3 [4937960ebf06ed81] from cy@example.com, "Summons 410002745"
          410002745 Cy Park: already deferred to the week of 2027-04-12
        Reply 6 [bb94f1204f019320] from flo@example.com, "Summons 410006852"
          410006852 Flo Kent: already deferred to the week of 2027-03-08

      6 replies: 0 granted, 1 granted before, 2 not matched, 2 matched but not granted, 1 dismissed
      """

    expect recorded().size == 5 and confirmed().size == 7
    expect outgoing().filter(mail => mail.starts_with("bo@"))
      == ["06-28", "08-16", "06-28"].map(day => "bo@example.com: 410001374 2027-{day}")
  })
}

test "decisions come first, whatever the replies say" with scenarios {
  with_office(() => {
    write_file(
      "roll",
      """
        summons,juror_id,name,email,service_date
        410000004,,Ann Lee,ann@example.com,2027-03-01
        410001374,,Bo Diaz,bo@example.com,2027-03-01
        410002745,,Cy Park,,2027-03-01
        410004113,J7,Di Shah,di@example.com,2027-03-01
        410005482,J7,Di Shah,di@example.com,2027-03-01
        """,
    )
    write_mailbox([
      Mail("ann@example.com", "Summons 410000004", "I'm available from 3 May."),
      Mail("bo@example.com", "Summons 410001374", "Please defer me to 5 April."),
      Mail("bo@example.com", "Summons 410001374", "Sorry! Please defer me to 19 April."),
      Mail("park@example.net", "Summons 410002745", "Any week in August would be fine."),
      Mail("di@example.com", "Summons 410005482", "Please defer me to 10 May."),
    ])
    lines = """
      grant 410000004 2027-04-12
      dismiss 9b3aebad28c19936
      grant 410002745 2027-08-23 166b1441534e2c35
      grant 410004113 2027-06-07 0123456789abcdef
      """
    expect report_of(decide(lines)) == """
      Decided by the clerk:
        Line 1: 410000004 Ann Lee: week of 2027-04-12, confirmation to ann@example.com
        Line 3: 410002745 Cy Park: week of 2027-08-23, confirmation to park@example.net
        Line 4: 410004113 Di Shah: week of 2027-06-07, confirmation to di@example.com

      Granted:
        Reply 3 [6291a3db341540b8] from bo@example.com, "Summons 410001374"
          410001374 Bo Diaz: week of 2027-04-19, confirmation to bo@example.com

      Matched, but not granted:
        Reply 1 [6902bf831b07c5ce] from ann@example.com, "Summons 410000004"
          410000004 Ann Lee: already deferred to the week of 2027-04-12
        Reply 5 [9e19ac525d8c794b] from di@example.com, "Summons 410005482"
          410004113 Di Shah: already deferred to the week of 2027-06-07

      5 replies: 1 granted, 0 granted before, 0 not matched, 2 matched but not granted, 2 dismissed
      """
  })
}

test "deferrals that an earlier version granted can be moved" with scenarios {
  with_office(() => {
    write_file("grants", earlier_record)
    write_mailbox([
      Mail("ann@example.com", "Summons 410000004", "I'm available from Thursday 8 April."),
      Mail("bo@example.com", "Summons 410001374", "Hi Sarah\nPlease defer me to 5 April."),
      Mail("cy@example.com", "Summons 410002745", "Please defer me to May '27."),
    ])
    lines = """
      grant 410000004 2027-04-05
      move 410001374 2027-08-23
      move 410002745 2027-05-03 78810869265bfec7
      """
    expect report_of(decide(lines, Command { today: "2027-04-04" })) == """
      Decided by the clerk:
        Line 2: 410001374 Bo Diaz: week of 2027-08-23 (moved from 2027-04-05), confirmation to bo@example.com
        Line 3: 410002745 Cy Park: week of 2027-05-03 (moved from 2027-05-24), confirmation to cy@example.com

      3 replies: 0 granted, 2 granted before, 0 not matched, 0 matched but not granted, 1 dismissed
      """
    expect confirmed() == ["410001374 2027-08-23", "410002745 2027-05-03"]
  })
}

test "every bad line is named, and nothing is saved or reported" with scenarios {
  with_office(() => {
    write_mailbox(office_replies[..1])
    refused = decide("""
      grant 410001374 2027-04-12
      grant 410002745 2027-04-13  # a Tuesday
      grant 410004113 2027-07-05  # blacked out
      grant 410005482 2027-08-30  # past six months
      grant 410006852 2027-03-01  # the original week
      grant 410008222 2027-04-12  # mistyped
      move 410009591 2027-04-12  # not on record
      dismiss 12345  # not a code
      move 410001374 2027-04-19  # the first line has this summons
      """)
    expect refused.exit_code == 2 and refused.stdout == ""
    expect refused.stderr.lines().map(line => line.trim_prefix("deferrals: decisions: ")) == [
      "line 2: that date isn't a Monday",
      "line 3: that week is blacked out",
      "line 4: that week isn't all within six months of the original date",
      "line 5: that week doesn't start after the original date",
      "line 6: that summons isn't on the roll",
      "line 7: that summons has no deferral on record",
      "line 8: a reply's code is 16 characters, each 0 to 9 or a to f",
      "line 9: an earlier line has the same summons number",
    ]
    expect read_file("grants") is none and read_file("outbox") is none

    expect report_of(decide("grant 410001374 2027-04-12")) == """
      Decided by the clerk:
        Line 1: 410001374 Bo Diaz: week of 2027-04-12, confirmation to bo@example.com

      Granted:
        Reply 1 [f94d1f67693db7f8] from ann@example.com, "Summons 410000004"
          410000004 Ann Lee: week of 2027-04-05, confirmation to ann@example.com

      1 reply: 1 granted, 0 granted before, 0 not matched, 0 matched but not granted, 0 dismissed
      """
  })
}

test "decisions that can't be read, or that would be saved over, stop the run" with scenarios {
  with_example(() => {
    expect decide("dismiss 12345\n\ndismiss 12345") == CommandResult {
      exit_code: 2,
      stderr: [1, 3]
        .map(line => "deferrals: decisions: line {line}: {decisions.Problem.bad_code}\n")
        .join(""),
    }

    expect Command { decisions: "missing" }.run().exit_code == 2
    expect decide("", Command { out: "decisions" })
      == refusal("decisions: it's one of the inputs, so it can't be saved to")
    expect read_file("grants") is none and read_file("outbox") is none
  })
}
