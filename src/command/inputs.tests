// The options, the roll and the files that the command is given.
import extra/mbox
import server/scenarios { CommandResult, read_file, run_command, write_file }
import ../main
import ./harness {
  Command, Mail, confirmed, example_report, example_roll, refusal, sort_replies, with_example,
  with_office, write_mailbox, write_replies,
}

test "a bad option grants nothing" with scenarios {
  with_example(() => {
    expect Command { office: "jury" }.run() == refusal("--from isn't an email address")
    expect Command { today: "1/7/2027" }.run().exit_code == 2
    expect read_file("grants") is none
  })
}

test "any option that's given twice is named, and nothing is saved or reported" with scenarios {
  with_example(() => {
    write_file("decisions", "")
    command = Command { decisions: "decisions", by_sender: true }
    for option in command.options() {
      for again in [option, option.replace(" ", "=")] {
        refused = run_command("{again} {command.line()}")
        expect refused.exit_code == 2 and refused.stdout == ""
        expect refused.stderr.contains("{option.cut(' ').0} was given twice")
        expect read_file("grants") is none and read_file("outbox") is none
      }
    }
  })
}

test "a second file of blackouts doesn't cancel the first" with scenarios {
  with_office(() => {
    write_mailbox([Mail("ann@example.com", "Summons 410000004", "Please defer me to 12 July.")])
    write_file("winter", "2027-12-27\n")
    refused = run_command(Command {}.line() + " --blackouts winter")
    expect refused.exit_code == 2 and refused.stdout == ""
    expect refused.stderr.contains("--blackouts")
    expect sort_replies().stdout.lines()[2]
      == "    410000004 Ann Lee: week of 2027-06-28 (asked for 2027-07-12), confirmation to ann@example.com"
  })
}

// The simulated clock starts on Monday 1 March 2027 at 09:00 UTC, when it's still Sunday in Hawaii.
test "without --today, a week has begun by the court's own clock" with scenarios {
  (time_zone, week) = each(("UTC0", "2027-03-08"), ("HST10", "2027-03-01"))
  scenarios.run(main.main, autostart: false, settings: ["TZ={time_zone}"], () => {
    write_file("roll", "summons,name,email,service_date\n123456782,Ann Lee,,2027-02-01\n")
    write_file("blackouts", "")
    write_replies(["Defer 123456782 to 1 March"])
    expect Command { today: none }.run().exit_code == 0
    expect confirmed() == ["123456782 {week}"]
  })
}

test "a bad input grants nothing" with scenarios {
  with_example(() => {
    (file, message) = each(
      ("replies", "replies: {mbox.FormatError {}}"),
      ("roll", "roll: line 1: expected the columns summons, name, email and service_date"),
      (
        "blackouts",
        "blackouts: line 1: expected a date such as 2027-04-05, or 2027-07-05 to 2027-08-27",
      ),
    )
    write_file(file, "nonsense\n")
    expect sort_replies() == refusal(message)
    expect Command { mailbox: "missing" }.run().exit_code == 2
    expect read_file("grants") is none
  })
}

test "a blackout of just a weekend stops the run" with scenarios {
  with_office(() => {
    write_file("blackouts", "# Spring\n2027-04-03 to 2027-04-04\n")
    write_mailbox([Mail("ann@example.com", "Summons 410000004", "Please defer me to 5 April.")])
    expect sort_replies()
      == refusal("blackouts: line 2: that's a weekend, so give a weekday of the week to black out")
    expect read_file("grants") is none and read_file("outbox") is none
  })
}

test "a wrong check digit isn't matched, even if it's on the roll" with scenarios {
  with_example(() => {
    write_file("roll", concat([example_roll, "012345675,Ed Ray,,2027-03-08\n"]))
    expect sort_replies() == CommandResult {
      stdout: example_report.utf8_lossy(),
      stderr: "deferrals: roll: line 6 is left out, because its check digit is wrong\n",
    }
  })
}

test "an input isn't taken for the outbox" with scenarios {
  with_example(() => {
    expect Command { out: each("./replies", "roll") }.run().exit_code == 2
    expect read_file("grants") is none
  })
}

test "a run that has no file of its own to save to is refused, and changes nothing" with scenarios {
  with_example(() => {
    write_file("blackouts", "")
    write_file("folder/file", "")
    files = ["replies", "roll", "blackouts", "grants", "outbox"]
    before = files.map(file => read_file(file))
    taken = each("replies", "./roll", "blackouts", "folder")
    command = each(Command { grants: taken }, Command { out: taken }, Command { out: "./grants" })
    expect command.run().exit_code == 2
    expect files.map(file => read_file(file)) == before
  })
}
