// Matching a reply by its sender's address.
import server/scenarios { check_concurrent, write_file }
import ../replies
import ./harness {
  Command, Mail, decide, office_roll, outgoing, recorded, report_of, sort_replies, with_office,
  write_mailbox,
}

fn printed_by_sender() -> Text { report_of(Command { by_sender: true }.run()) }

const unnumbered_replies: List<Mail> = [
  Mail("ann@example.com", "Jury duty", "Please defer me to 5 April."),
  Mail("Bo Diaz <Bo@Example.COM>", "Summons 390000008", "Please defer me to 12 July."),
  Mail("cy@example.com", "Jury duty", "Any week in April would be fine."),
  Mail("di@example.net", "Jury duty", "Please defer me to 3 May."),
  Mail("ann@example.com", "Jury duty", "Please defer me to 19 April."),
]

test "a reply is matched by its sender, and the deferral stands without the option" with scenarios {
  with_office(() => {
    write_mailbox(unnumbered_replies[..4])
    expect printed_by_sender() == """
      Granted:
        Reply 1 from ann@example.com, "Jury duty"
          410000004 Ann Lee: week of 2027-04-05, confirmation to ann@example.com (matched by sender)
        Reply 2 from Bo@Example.COM, "Summons 390000008"
          410001374 Bo Diaz: week of 2027-06-28 (asked for 2027-07-12), confirmation to bo@example.com (matched by sender)

      Not matched:
        Reply 4 from di@example.net, "Jury duty"
          it has no summons number

      Matched, but not granted:
        Reply 3 from cy@example.com, "Jury duty"
          410002745 Cy Park: it doesn't clearly ask for a new week (matched by sender)

      4 replies: 2 granted, 0 granted before, 1 not matched, 1 matched but not granted
      """

    write_mailbox(unnumbered_replies)
    expect printed_by_sender() == """
      Not matched:
        Reply 4 from di@example.net, "Jury duty"
          it has no summons number

      Matched, but not granted:
        Reply 3 from cy@example.com, "Jury duty"
          410002745 Cy Park: it doesn't clearly ask for a new week (matched by sender)
        Reply 5 from ann@example.com, "Jury duty"
          410000004 Ann Lee: already deferred to the week of 2027-04-05 (matched by sender)

      5 replies: 0 granted, 2 granted before, 1 not matched, 2 matched but not granted
      """

    write_mailbox(
      unnumbered_replies[..3]
        + [Mail("bo@example.com", "Summons 410001374", "Please defer me to 3 May.")]
    )
    expect sort_replies().stdout.trim_suffix("\n") == """
      Not matched:
        Reply 1 from ann@example.com, "Jury duty"
          it has no summons number
        Reply 2 from Bo@Example.COM, "Summons 390000008"
          390000008 isn't on the roll
        Reply 3 from cy@example.com, "Jury duty"
          it has no summons number

      Matched, but not granted:
        Reply 4 from bo@example.com, "Summons 410001374"
          410001374 Bo Diaz: already deferred to the week of 2027-06-28

      4 replies: 0 granted, 0 granted before, 3 not matched, 1 matched but not granted
      """

    expect recorded().size == 2
    expect outgoing()
      == ["ann@example.com: 410000004 2027-04-05", "bo@example.com: 410001374 2027-06-28"]
  })
}

test "an address that has several summonses matches nobody" with scenarios {
  with_office(() => {
    write_file(
      "roll",
      """
        summons,juror_id,name,email,service_date
        410000004,,Ann Lee,home@example.com,2027-03-01
        410001374,,Bo Diaz,Home@example.com,2027-03-01
        410002745,J7,Cy Park,cy@example.com,2027-03-01
        410004113,J7,Cy Park,cy@example.com,2027-03-01
        410005482,,Ed Ray,ed@example.com,2027-03-01
        """,
    )
    write_mailbox([
      Mail("home@example.com", "Summons 410000004", "Please defer me to 5 April."),
      Mail("home@example.com", "Jury duty", "Please defer me to 12 April."),
      Mail("cy@example.com", "Jury duty", "Please defer me to 3 May."),
      Mail("ed@example.com", "Jury duty", "I'm available from Thursday 8 April."),
    ])
    expect printed_by_sender() == """
      Granted:
        Reply 1 from home@example.com, "Summons 410000004"
          410000004 Ann Lee: week of 2027-04-05, confirmation to home@example.com
        Reply 4 from ed@example.com, "Jury duty"
          410005482 Ed Ray: week of 2027-04-12, confirmation to ed@example.com (matched by sender)

      Not matched:
        Reply 2 from home@example.com, "Jury duty"
          it has no summons number
        Reply 3 from cy@example.com, "Jury duty"
          it has no summons number

      4 replies: 2 granted, 0 granted before, 2 not matched, 0 matched but not granted
      """
  })
}

test "a number comes before the sender, and only the address in From counts" with scenarios {
  with_office(() => {
    write_mailbox([
      Mail("ann@example.com", "Summons 410001374", "Please defer me to 5 April."),
      Mail(
        "ann@example.com",
        "Jury duty",
        "Please defer me to 12 April.\n\n> Your summons number is 410002745.",
      ),
      Mail("di@example.com", "Automatic reply: Jury duty", "Please defer me to 3 May."),
      Mail {
        sender: "\"di@example.com\" <other@example.net>",
        subject: "Jury duty",
        text: "Please defer me to 3 May.",
        other_headers: "Reply-To: di@example.com\n",
      },
      Mail("di+jury@example.com", "Jury duty", "Please defer me to 3 May."),
      Mail("ann@example.com", "Jury duty", "Please defer me to 15 February."),
      Mail("ann@example.com", "Jury duty", "Please defer me to 10 May."),
    ])
    expect printed_by_sender() == """
      Granted:
        Reply 1 from ann@example.com, "Summons 410001374"
          410001374 Bo Diaz: week of 2027-04-05, confirmation to bo@example.com
        Reply 2 from ann@example.com, "Jury duty"
          410002745 Cy Park: week of 2027-04-12, confirmation to cy@example.com
        Reply 7 from ann@example.com, "Jury duty"
          410000004 Ann Lee: week of 2027-05-10, confirmation to ann@example.com (matched by sender)

      Not matched:
        Reply 3 from di@example.com, "Automatic reply: Jury duty"
          it's an automatic reply or a bounce
        Reply 4 from other@example.net, "Jury duty"
          it has no summons number
        Reply 5 from di+jury@example.com, "Jury duty"
          it has no summons number

      Matched, but not granted:
        Reply 6 from ann@example.com, "Jury duty"
          410000004 Ann Lee: it asks for the week of 2027-02-15, which is before the service date (matched by sender)

      7 replies: 3 granted, 0 granted before, 3 not matched, 1 matched but not granted
      """
  })
}

test "the clerk's decisions hold for a reply that's matched by its sender" with scenarios {
  with_office(() => {
    write_mailbox([
      Mail("ann@example.com", "Jury duty", "Please defer me to 5 April."),
      Mail("bo@example.com", "Jury duty", "Please defer me to 12 April."),
      Mail("cy@example.com", "Jury duty", "Please defer me to 3 May."),
    ])
    lines = "dismiss 5131a103a6cf48da\ngrant 410001374 2027-06-07\n"
    expect report_of(decide(lines, Command { by_sender: true })) == """
      Decided by the clerk:
        Line 2: 410001374 Bo Diaz: week of 2027-06-07, confirmation to bo@example.com

      Granted:
        Reply 3 [4ab8f154d8a8de19] from cy@example.com, "Jury duty"
          410002745 Cy Park: week of 2027-05-03, confirmation to cy@example.com (matched by sender)

      Matched, but not granted:
        Reply 2 [a11bdd379c0cd933] from bo@example.com, "Jury duty"
          410001374 Bo Diaz: already deferred to the week of 2027-06-07 (matched by sender)

      3 replies: 1 granted, 0 granted before, 0 not matched, 1 matched but not granted, 1 dismissed
      """
  })
}

test "a run by sender and one by number at once give the juror one deferral" with scenarios {
  set_time_limit(120s)
  with_office(() => {
    write_mailbox(unnumbered_replies[..1])
    write_file("more", "From -\n\nDefer 410000004 to 7 June\n")
    check_concurrent(Command { by_sender: true }.line(), Command { mailbox: "more" }.line())
  })
}

test "a bounce, or a damaged, deleted or office's message, isn't matched by sender" with scenarios {
  with_office(() => {
    write_file("roll", "{office_roll}\n123456782,Jo Clerk,jury@court.example,2027-03-01\n")
    request = "\n\nPlease defer me to 5 April.\n"
    (mail, doubt) = each(
      ("From: ann@example.com\nReturn-Path: <>{request}", replies.Doubt.automatic),
      ("From: ann@example.com{request}Ann", replies.Doubt.damaged),
      ("From: ann@example.com\nX-Status: D{request}", replies.Doubt.deleted),
      ("From: jury@court.example{request}", replies.Doubt.from_office),
    )
    write_file("replies", "From -\n{mail}")
    expect printed_by_sender().lines()[2] == "    {doubt.message}" and recorded() == []
  })
}

test "a reply about someone else doesn't defer its sender" with scenarios {
  with_office(() => {
    write_file("roll", "{office_roll}\n410010962,Ida Fox,ida@example.com,2027-03-01\n")
    request = "Please move it to 5 April."
    signed = "{request}\n\nSpringfield, IL 62704-1234"
    quoting = "\n\n> Your summons number is"
    write_mailbox([
      Mail("ann@example.com", "Jury duty", "I write for my husband. {signed}{quoting} 410001374."),
      Mail(
        "cy@example.com",
        "Jury duty",
        "I write for my parents, 4100-0000-4 and 4100-0137-4. {request}",
      ),
      Mail("ann@example.com", "Jury duty", "{request}{quoting} 410000004.{quoting} 410001374."),
      Mail(
        "di@example.com",
        "Summons 410001375",
        "I am writing for my father, Bo Diaz. Could it be moved to 5 April?",
      ),
      Mail("cy@example.com", "Summons 410002746", request),
      Mail("ed@example.com", "Jury duty", "{request}\n\n4100 0137 4\n555 0100"),
      Mail("ed@example.com", "Jury duty", "{request}{quoting} 410010962."),
      Mail("flo@example.com", "Jury duty", "{signed}{quoting} 410006852."),
      Mail("gus@example.com", "Jury duty", signed),
      Mail("hal@example.com", "Summons 390000008", request),
      Mail("ann@example.com", "Jury duty", "I write for my husband. {request}{quoting} 410001374."),
    ])
    expect printed_by_sender() == """
      Granted:
        Reply 8 from flo@example.com, "Jury duty"
          410006852 Flo Kent: week of 2027-04-05, confirmation to flo@example.com (matched by sender)
        Reply 9 from gus@example.com, "Jury duty"
          410008221 Gus Hall: week of 2027-04-05, confirmation to gus@example.com (matched by sender)
        Reply 10 from hal@example.com, "Summons 390000008"
          410009591 Hal Moss: week of 2027-04-05, confirmation to hal@example.com (matched by sender)
        Reply 11 from ann@example.com, "Jury duty"
          410001374 Bo Diaz: week of 2027-04-05, confirmation to bo@example.com

      Not matched:
        Reply 1 from ann@example.com, "Jury duty"
          the check digit of 627041234 is wrong
        Reply 2 from cy@example.com, "Jury duty"
          it has two summons numbers, 410000004 and 410001374
        Reply 3 from ann@example.com, "Jury duty"
          it has two summons numbers, 410000004 and 410001374
        Reply 4 from di@example.com, "Summons 410001375"
          the check digit of 410001375 is wrong
        Reply 5 from cy@example.com, "Summons 410002746"
          the check digit of 410002746 is wrong
        Reply 6 from ed@example.com, "Jury duty"
          it has no summons number
        Reply 7 from ed@example.com, "Jury duty"
          the check digit of 410010962 is wrong

      11 replies: 4 granted, 0 granted before, 7 not matched, 0 matched but not granted
      """
  })
}

test "a reply that was granted doesn't defer whoever has its address later" with scenarios {
  with_office(() => {
    mailbox: List<Mail> = [
      Mail("home@example.com", "Summons 410000004", "Please defer me to 5 April."),
      Mail("bo@example.com", "Jury duty", "Please defer me to 12 April."),
      Mail("home@example.com", "Jury duty", "Please defer me to 3 May."),
    ]
    write_file(
      "roll",
      """
        summons,name,email,service_date
        410000004,Ann Lee,home@example.com,2027-03-01
        410001374,Bo Diaz,bo@example.com,2027-03-01
        410002745,Cy Park,home@example.com,2027-03-01
        """,
    )
    write_mailbox(mailbox[..2])
    expect printed_by_sender() == """
      Granted:
        Reply 1 from home@example.com, "Summons 410000004"
          410000004 Ann Lee: week of 2027-04-05, confirmation to home@example.com
        Reply 2 from bo@example.com, "Jury duty"
          410001374 Bo Diaz: week of 2027-04-12, confirmation to bo@example.com (matched by sender)

      2 replies: 2 granted, 0 granted before, 0 not matched, 0 matched but not granted
      """

    write_file(
      "roll",
      """
        summons,name,email,service_date
        410002745,Cy Park,home@example.com,2027-03-01
        410004113,Bo Diaz,bo@example.com,2027-03-01
        """,
    )
    write_mailbox(mailbox)
    expect printed_by_sender() == """
      Granted:
        Reply 3 from home@example.com, "Jury duty"
          410002745 Cy Park: week of 2027-05-03, confirmation to home@example.com (matched by sender)

      Not matched:
        Reply 1 from home@example.com, "Summons 410000004"
          410000004 isn't on the roll
        Reply 2 from bo@example.com, "Jury duty"
          it has no summons number

      3 replies: 1 granted, 0 granted before, 2 not matched, 0 matched but not granted
      """
  })
}
