# Deferral Reply Sorter

Reads an mbox of jurors' emailed replies, matches each to a summons number, and grants the week that it asks for or the nearest allowed one. It adds a confirmation for each deferral to an outgoing mbox, and lists the replies that need a clerk. It sends nothing itself.

## Running it

Build it, and try it on the files in example/:

    stet build
    tmp/main example/replies.mbox --roll example/roll.csv --blackouts example/blackouts.txt \
      --grants tmp/grants.csv --out tmp/outbox.mbox --from jury@court.example --today 2027-01-07

That prints [this report](test/report.txt).

| Option | What it is |
|-|-|
| `--roll` | UTF-8 CSV with the columns `summons`, `name`, `email` (which may be blank) and `service_date` (YYYY-MM-DD). A summons number is digits, and ends in a Luhn check digit. If one person may have several summonses, give them the same value in a `juror_id` column. |
| `--blackouts` | A date, or `DATE to DATE`, on each line. A week is blacked out if any day from its Monday to its Friday is listed. `#` begins a comment. |
| `--grants` | The tool's record of every deferral, as CSV, which the first run creates. **Keep it, and name the same file in every run.** It's what stops a second deferral. |
| `--out` | The mbox that confirmations are added to. **Move it away once you've sent them,** so that the next one has only new mail. |
| `--from` | The jury office's address. |
| `--today` | Only weeks that start after this date are granted. Leave it out to use today's. |

The exit code is 0 even if some replies need a clerk, 2 for a bad option or input, and 3 if something couldn't be saved or printed. If a run is cut short, run it again, and it finishes the work.

A date counts as a request only if the English around it asks for it, as in "please defer me to 5 April" or "could I serve the week of April 5?", and not "I'm away on 5 April".

It's granted only if every word before it in its clause is one that the tool knows as part of asking: a greeting or courtesy, a way to ask, or what is to be moved (me, it, my jury service, the summons number, the original date). Any other word there, such as a reason, a place or a doubt, sends the reply to the clerk, and so does "any week but" or "anything but" before the date. A reason in a clause or sentence of its own does no harm. The words are listed in [src/wording.stet](src/wording.stet).

A request for a week before the original one goes to the clerk too, since it may be a slip of the year.

Wording can still be misread: "Deferral request: 1 March to 12 March" has only words of asking, though it may mean the days when the juror is away. Look over what was granted before you send the mails.

## What's proved

- A deferral is granted only under a summons number that's on the roll and whose check digit is right.
- The record never holds two deferrals for one summons number or one `juror_id`, and sorting more replies never changes those that it has.
- A granted week starts on a Monday. Each day from then to Friday is after the original date and after today, is within six months of the original date, and is in no blackout term.
- Nothing is granted unless the week that was read from the reply starts after the original date. The juror gets that very week, unless it has begun, is blacked out or runs past the six months.
- No allowed week is nearer to the one that was read from the reply, and the search for the nearest finds a week whenever one is allowed.
- Once the replies have been read, every juror with one that can be granted gets a deferral, and sorting those replies again adds nothing to the record.

## What's only tested

- Reading the roll, the blackouts and the mail, and finding the numbers and the requested week in a reply, including the rule about the words before a date.
- Saving the record and reading it back, and so that a second run of the whole command grants nothing new.
- The report and the confirmations, and that each deferral is recorded first and confirmed once, despite a crash, a power cut, a failing disk or two runs at once.
- That 4,000 generated replies get the weeks that a plain model gives them, and none if they ask for an earlier week or only doubt a date.
