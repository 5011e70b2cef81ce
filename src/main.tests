// The whole command, on the files in example/. Its other tests are in command/, by topic.
import server/scenarios { CommandResult, read_file, start_command, write_file }
import ./command/harness {
  Command, confirmed, decide, example_mailbox, example_report, example_roll, example_stamps,
  recorded, sort_replies, with_example,
}

test "the example is sorted, and a second run grants nothing new" with scenarios {
  with_example(() => {
    expect sort_replies() == CommandResult { stdout: example_report.utf8_lossy() }
    expect confirmed() == example_stamps
    (grants, outbox) = (read_file("grants"), read_file("outbox"))
    expect sort_replies().stdout.ends_with(
      "5 replies: 0 granted, 2 granted before, 1 not matched, 2 matched but not granted\n"
    )
    expect read_file("grants") == grants and read_file("outbox") == outbox
  })
}

const readme: [u8] = embed "../README.md"

test "the example in README.md prints what it shows" with scenarios {
  blocks = readme.utf8_lossy().split_text("```text\n").map(block => "{block.cut_text("```").0}")
  [_, first_report, lines, last_report] = blocks else panic("README.md has three blocks of text")
  with_example(() => {
    expect sort_replies() == CommandResult { stdout: first_report }
    expect decide(lines) == CommandResult { stdout: last_report }
  })
}

test "once the outbox is sent and removed, only new grants are confirmed" with scenarios {
  with_example(() => {
    _ = sort_replies()
    scenarios.remove_file("outbox")
    write_file("replies", concat([
      example_mailbox,
      "From -\nFrom: cy@example.net\n\nDefer 012345674 to 3 May\n",
    ]))
    expect sort_replies().exit_code == 0
    expect confirmed() == ["12345674 2027-05-03"]
  })
}

test "a blackout that's added over a granted week is pointed out" with scenarios {
  with_example(() => {
    _ = sort_replies()
    write_file("blackouts", "2027-04-07")
    expect sort_replies().stderr
      == "deferrals: 123456782 was granted the week of 2027-04-05, which is now blacked out\n"
    expect confirmed() == example_stamps
    expect Command { today: "2027-04-05" }.run().stderr == ""
  })
}

test "each listed reply has its own reason" with scenarios {
  with_example(() => {
    (mail, reason) = each(
      (
        "Auto-Submitted: auto-replied\n\nDefer 123456782 to 5 April",
        "it's an automatic reply or a bounce",
      ),
      ("\nDefer me to 5 April", "it has no summons number"),
      ("\nDefer 456789015 to 5 April", "456789015 isn't on the roll"),
      (
        "\nDefer 123456782 and 234567899 to 5 April",
        "it has two summons numbers, 123456782 and 234567899",
      ),
      (
        "\nDefer 123456782 to 4/5/2027",
        "123456782 Ann Lee: the date doesn't exist, or can be read two ways",
      ),
      (
        "\nDefer 123456782 to 5 April. I'd like 3 May.",
        "123456782 Ann Lee: it asks for two weeks, 2027-04-05 and 2027-05-03",
      ),
      (
        "\nDefer 567890124 to 5 April 2027",
        "567890124 Ed Ray: no week is left within six months of the service date",
      ),
      (
        "\nDefer 012345674 to 5 April",
        "012345674 Cy Park: there's no address to send a confirmation to",
      ),
    )
    write_file("roll", concat([example_roll, "567890124,Ed Ray,,2026-07-06\n"]))
    write_file("replies", "From -\n{mail}\n")
    expect sort_replies().stdout.lines()[2] == "    {reason}"
    expect recorded() == [] and confirmed() == []
  })
}

test "a reader that goes away ends the tool with 141" with scenarios {
  with_example(() => {
    process = start_command(Command {}.line())
    process.close_output()
    expect process.wait_for_exit(1m) == 141
  })
}
