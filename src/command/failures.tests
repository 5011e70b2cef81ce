// Runs that fail, are cut short or overlap.
import server/scenarios { check_concurrent, read_file, write_file }
import ../samples { date }
import ./harness {
  Command, confirmed, decide, example_report, example_stamps, lost_outbox, recorded, sort_replies,
  with_example,
}

test "confirmations that couldn't be written are written by the next run" with scenarios {
  with_example(() => {
    failed = Command { out: lost_outbox }.run()
    expect failed.exit_code == 3 and failed.stdout.bytes == example_report
    expect sort_replies().exit_code == 0
    expect confirmed() == example_stamps
  })
}

test "a deferral whose mail can't be composed stays pending" with scenarios {
  with_example(() => {
    _ = Command { out: lost_outbox }.run()
    saved = read_file("grants") else panic("the run saved it")
    write_file("grants", saved.replace("bo@example.com", "bo"))
    failed = sort_replies()
    expect failed.exit_code == 3
    expect failed.stderr
      == "deferrals: the name or address for summons 234567899 can't go in a mail. Run this again to finish writing the confirmations.\n"
    expect recorded().map(grant => grant.confirmation) == [:pending, :pending] and confirmed() == []
  })
}

test "whatever fails, each grant is recorded first and confirmed once" with scenarios {
  with_example(() => {
    simulate(() => {
      if sort_replies().exit_code == 0 { expect confirmed() == example_stamps }
    })

    scenarios.power_loss()
    on_record = recorded().map(grant => "{grant.summons} {grant.granted_week}")
    expect confirmed().all(stamp => on_record.has(stamp))

    expect sort_replies().exit_code == 0
    expect confirmed() == example_stamps
    expect recorded().map(grant => grant.confirmation) == [:written, :written]
  })
}

test "a week that's moved before it was confirmed gets its mail first" with scenarios {
  with_example(() => {
    expect decide("", Command { out: lost_outbox }).exit_code == 3
    moved = decide("move 234567899 2027-08-16", Command { out: lost_outbox })
    expect moved.exit_code == 3
      and moved.stdout.lines()[1]
        == "  Line 1: 234567899 Bo Núñez: week of 2027-08-16 (moved from 2027-06-28), confirmation to bo@example.com"
    expect decide("move 234567899 2027-06-28").exit_code == 0
    expect confirmed() == example_stamps + ["234567899 2027-08-16", "234567899 2027-06-28"]

    scenarios.remove_file("outbox")
    expect decide("move 234567899 2027-08-16").exit_code == 0
    expect confirmed() == ["234567899 2027-08-16"]
  })
}

// What Bo's mails in the outbox confirm, in order.
fn weeks_told_to_bo() -> List<Text> {
  confirmed().filter_map(stamp => stamp.strip_prefix("234567899 2027-").map(day => "{day}"))
}

test "whatever fails during a move, the last mail gives the week on record" with scenarios {
  set_time_limit(120s)
  with_example(() => {
    _ = decide("", Command { out: each("outbox", lost_outbox) })
    write_file("decisions", "move 234567899 2027-08-16\ngrant 345678908 2027-05-03")
    simulate(() => {
      run = Command { decisions: "decisions" }.run()
      if run.exit_code == 0 { expect weeks_told_to_bo() == ["06-28", "08-16"] }
    })

    scenarios.power_loss()
    was_moved = recorded()[1].granted_week == date("2027-08-16")
    expect was_moved or not weeks_told_to_bo().has("08-16")

    expect decide("move 234567899 2027-06-28\ngrant 345678908 2027-05-03").exit_code == 0
    expected: List<Text> = if was_moved { ["06-28", "08-16", "06-28"] } else { ["06-28"] }
    expect weeks_told_to_bo() == expected and confirmed().size == expected.size + 2
    expect recorded().all(grant => grant.unconfirmed() == [])
  })
}

test "two runs at once act as if one ran after the other" with scenarios {
  set_time_limit(120s)
  with_example(() => {
    write_file(
      "more",
      "From -\n\nDefer 123456782 to 7 June\n\nFrom -\n\nDefer 345678908 to 7 June\n",
    )
    check_concurrent(Command {}.line(), Command { mailbox: each("replies", "more") }.line())
  })
}

test "two clerks at once act as if one ran after the other" with scenarios {
  set_time_limit(120s)
  with_example(() => {
    _ = sort_replies()
    (ours, theirs) = each(
      ("move 234567899 2027-08-16", "move 234567899 2027-06-28"),
      ("grant 345678908 2027-05-03", "grant 345678908 2027-05-10"),
      ("grant 345678908 2027-05-03", "move 345678908 2027-05-10"),
    )
    write_file("ours", ours)
    write_file("theirs", theirs)
    check_concurrent(Command { decisions: "ours" }.line(), Command { decisions: "theirs" }.line())
  })
}

test "a run doesn't mark a move as confirmed that another has made meanwhile" with scenarios {
  with_example(() => {
    _ = sort_replies()
    write_file("ours", "move 234567899 2027-08-16")
    write_file("theirs", "move 234567899 2027-06-28")
    check_concurrent(
      Command { decisions: "ours" }.line(),
      Command { decisions: "theirs", out: lost_outbox }.line(),
    )
  })
}
