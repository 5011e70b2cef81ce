// The record of deferrals, and how it stops a second one.
import server/scenarios { read_file, write_file }
import ../ledger { Ledger }
import ../samples
import ./harness {
  Command, Mail, confirmed, decide, earlier_record, recorded, refusal, report_of, sort_replies,
  with_example, with_office, write_mailbox, write_replies,
}

test "a listed reply doesn't use up the juror's deferral" with scenarios {
  with_example(() => {
    write_replies([
      "Summons 123456782. Deferral request - out of town March 1 to March 12",
      "Summons 123456782. Please defer me to 5 April 2026.",
      "Summons 123456782. Sorry. Please defer me to 5 April 2027.",
    ])
    expect sort_replies().stdout.ends_with(
      "3 replies: 1 granted, 0 granted before, 0 not matched, 2 matched but not granted\n"
    )
    expect confirmed() == ["123456782 2027-04-05"]
  })
}

test "deferrals that an earlier version granted stand, and aren't confirmed again" with scenarios {
  with_example(() => {
    write_mailbox([
      Mail("ann@example.com", "Summons 410000004", "I'm available from Thursday 8 April."),
      Mail("bo@example.com", "Summons 410001374", "Hi Sarah\nPlease defer me to 5 April."),
      Mail("cy@example.com", "Summons 410002745", "Please defer me to May '27."),
      Mail("ann@example.com", "Summons 410000004", "I'm available from 12 April."),
    ])
    on_record = ledger.parse(earlier_record, samples.empty_roll).grants
    rows = on_record.map(it => "{it.summons},{it.name},{it.email},{it.service_date}\n")
    write_file("roll", "summons,name,email,service_date\n{rows.join("")}")
    write_file("grants", earlier_record)
    expect sort_replies().stdout.lines()[2..] == [
      "    410000004 Ann Lee: already deferred to the week of 2027-04-05",
      "",
      "4 replies: 0 granted, 3 granted before, 0 not matched, 1 matched but not granted",
    ]
    expect recorded() == on_record and confirmed() == []
  })
}

test "a juror_id that's added to the roll covers a deferral from before" with scenarios {
  with_example(() => {
    write_file("roll", samples.roll_text.replace("J1", ""))
    write_replies(["Defer 123456782 to 5 April"])
    _ = sort_replies()
    write_file("roll", samples.roll_text)
    write_replies(["Defer 123456782 to 5 April", "Defer 345678908 to 3 May"])
    expect sort_replies().stdout.lines()[2]
      == "    123456782 Ann Lee: already deferred to the week of 2027-04-05"
    expect confirmed() == ["123456782 2027-04-05"]
  })
}

// One run's roll gives each of three summonses an id or none, and one of them asks for a week.
type Id = u8 where it <= 2
type Row = u8 where it <= 2
type Rolls = List<([Id?; 3], Row)> where it.size <= 5

test "a juror gets one deferral, however the roll's ids change" (rolls: Rolls) with scenarios {
  set_time_limit(120s)
  numbers = ["123456782", "234567899", "345678908"]
  with_example(() => {
    var deferred = List<(Row, Id?)>()
    for (ids, asker) in rolls {
      var text = "summons,name,email,service_date,juror_id\n"
      for row, id in ids {
        text.add("{numbers[row]},Ann,,2027-03-01,{id.map(it => "J{it}") else ""}\n")
      }

      write_file("roll", text)
      write_replies(["Defer {numbers[asker]} to 5 April"])
      expect sort_replies().exit_code == 0

      id = ids[asker]
      has_one = deferred.any(((row, id_then)) => {
        row == asker or (id is not none and (id == id_then or id == ids[row]))
      })

      if not has_one { deferred.push((asker, id)) }
      expect recorded().map(grant => grant.summons) == deferred.map(it => "{numbers[it.0]}")
    }
  })
}

fn write_record(numbers: [Str]) {
  rows = numbers.map(it => "{it},,Kim,kim@example.com,2027-03-01,,2027-04-05,,written,\n")
  write_file("grants", Ledger(samples.empty_roll).to_csv() + rows.join(""))
}

test "a juror_id that's added later counts, whichever file has lost its zeros" with scenarios {
  with_office(() => {
    (on_record, on_roll) = (each("012345674", "12345674"), each("012345674", "12345674"))
    write_record([on_record])
    write_file(
      "roll",
      """
        summons,juror_id,name,email,service_date
        {on_roll},J7,Kim,kim@example.com,2027-03-01
        345678908,J7,Kim,kim@example.com,2027-03-08
        """,
    )
    write_replies(["Defer 345678908 to 3 May"])
    expect sort_replies().stdout.lines()[2]
      == "    {on_record} Kim: already deferred to the week of 2027-04-05"
    expect decide("grant 345678908 2027-05-03").exit_code == 2 and recorded().size == 1
  })
}

test "neither a reply nor the clerk defers a juror again, once the roll links them" with scenarios {
  with_office(() => {
    row = "12345674,,Cy Park,cy@example.com,2027-03-01,,2027-04-05,,written,\n"
    write_file("grants", Ledger(samples.empty_roll).to_csv() + row)
    write_file(
      "roll",
      """
        summons,juror_id,name,email,service_date
        012345674,J7,Cy Park,cy@example.com,2027-03-01
        410002745,J7,Cy Park,cy@example.com,2027-03-01
        """,
    )
    write_mailbox([Mail("cy@example.com", "Summons 410002745", "Please defer me to 3 May.")])
    expect report_of(sort_replies()) == """
      Matched, but not granted:
        Reply 1 from cy@example.com, "Summons 410002745"
          12345674 Cy Park: already deferred to the week of 2027-04-05

      1 reply: 0 granted, 0 granted before, 0 not matched, 1 matched but not granted
      """

    before = (read_file("grants"), read_file("outbox"))
    expect decide("\u{feff}# By phone\r\n\r\ngrant 410002745 2027-05-03\r\n") == refusal(
      "decisions: line 3: this juror is already deferred to the week of 2027-04-05, under summons 12345674"
    )
    expect (read_file("grants"), read_file("outbox")) == before
  })
}

test "an outbox that confirms a summons with no record stops the run" with scenarios {
  with_office(() => {
    outbox = "From -\nX-Deferral: 410000004 2027-05-03\n\nDear Ann Lee,\n\n"
    write_file("outbox", outbox)
    write_mailbox([Mail("ann@example.com", "Summons 410000004", "Please defer me to 5 April.")])
    expect sort_replies() == refusal(
      "outbox: it confirms summons 410000004, which grants has no record of. Is that the right --grants file?"
    )
    expect read_file("grants") is none and read_file("outbox") == outbox
  })
}

test "a misnamed record of deferrals is noticed" with scenarios {
  with_example(() => {
    _ = sort_replies()
    expect Command { grants: "typo" }.run() == refusal(
      "outbox: it confirms summons 123456782, which typo has no record of. Is that the right --grants file?"
    )
    expect read_file("typo") is none
  })
}

test "a record of deferrals that can't be read is left as it is" with scenarios {
  with_example(() => {
    write_file("grants", [0xff])
    expect sort_replies() == refusal("grants: it isn't UTF-8")
    expect scenarios.read_file_bytes("grants") == [0xff]
  })
}

test "a record of deferrals that was edited badly stops the run" with scenarios {
  with_example(() => {
    _ = sort_replies()
    scenarios.remove_file("outbox")
    saved = read_file("grants") else panic("the run saved it")
    (edited, message) = each(
      (saved + saved.lines()[1], "line 4: this juror already has a deferral"),
      ("", "expected just the columns {saved.lines()[0]}"),
    )
    write_file("grants", edited)
    expect sort_replies() == refusal("grants: {message}")
    expect read_file("grants") == edited and read_file("outbox") is none
  })
}

test "an altered summons in the record stops the run" with scenarios {
  with_office(() => {
    write_mailbox([Mail("ann@example.com", "Summons 410000004", "Please defer me to 3 May.")])
    for altered in ["4100-0000-4", "4.1E+08", "410000004 ", "410001000", ""] {
      for (numbers, line) in [([altered, "12345674"], 2), (["12345674", altered], 3)] {
        write_record(numbers)
        saved = read_file("grants")
        expect sort_replies() == refusal(
          "grants: line {line}: a summons number has to be just digits, with a right check digit"
        )
        expect read_file("grants") == saved and read_file("outbox") is none
      }
    }
  })
}
