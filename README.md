# Deferral Reply Sorter

Reads an mbox of jurors' emailed replies, matches each to a summons number, and grants the week that it asks for or the nearest allowed one. It adds a confirmation for each deferral to an outgoing mbox, and lists the replies that need a clerk. It sends nothing itself.

## Running it

Build it, and try it on the files in example/:

    stet build
    tmp/main example/replies.mbox --roll example/roll.csv --blackouts example/blackouts.txt \
      --grants tmp/grants.csv --out tmp/outbox.mbox --from jury@court.example --today 2027-01-07

That prints [this report](test/report.txt).

| Option | What it is |
|-|-|
| `--roll` | UTF-8 CSV with the columns `summons`, `name`, `email` (which may be blank) and `service_date` (YYYY-MM-DD). A summons number is digits, and ends in a Luhn check digit. If one person may have several summonses, give them the same value in a `juror_id` column. |
| `--blackouts` | A date, or `DATE to DATE`, on each line. A week is blacked out if any day from its Monday to its Friday is listed. `#` begins a comment. |
| `--grants` | The tool's record of every deferral, as CSV, which the first run creates. **Keep it, and name the same file in every run.** It's what stops a second deferral. |
| `--out` | The mbox that confirmations are added to. **Move it away once you've sent them,** so that the next one has only new mail. |
| `--from` | The jury office's address. |
| `--today` | Only weeks that start after this date are granted. Leave it out to use today's. |

The exit code is 0 even if some replies need a clerk, 2 for a bad option or input, and 3 if something couldn't be saved or printed. If a run is cut short, run it again, and it finishes the work.

A reply is listed if its subject and the juror's own words have a number that's on the roll, and a different unbroken number as long as a summons number, since that may be the sender's own, mistyped. A second number that's only quoted is ignored. So is one that's in groups or has a hyphen, unless it's on the roll too.

A date counts as a request only if the English around it asks for it, as in "please defer me to 5 April" or "could I serve the week of April 5?", and not "I'm away on 5 April".

It's granted only if every word before it in its clause is one that the tool knows as part of asking: a greeting or courtesy, a way to ask, or what is to be moved (me, it, my jury service, the summons number, the original date). Any other word there, such as a reason, a place or a doubt, sends the reply to the clerk, and so does "any week but" or "anything but" before the date. A reason in a clause or sentence of its own does no harm. The words are listed in [src/wording.stet](src/wording.stet).

A greeting on the first line of the juror's own words is a sentence of its own, however it's punctuated. It's "Dear", "Hi", "Hello", "Good morning", "Good afternoon", "Good evening" or "Your Honor", and then at most four words of a name or title. Each of those is "of" or begins with a capital, and isn't "I" or a contraction of it.

If the asking comes after the date, as in "5 April would suit me", the same goes for the words after it, up to the end of the clause or a sign-off such as "thanks". So "8 March is a work day" asks for nothing.

A date that's asked for just after "from", "until", "till", "starting", "beginning" or "commencing" is the juror's earliest day, even if they also ask for that week in other words. "On", "the" and a weekday may come between. They get the first allowed week that starts on or after that day, so "I'm available from Thursday 8 April" gets 12 April, and the reply is listed if there's none. "The week starting 8 April" only names the week of 5 April, and in "until the week of 8 April" the earliest day is that Monday.

A full stop after a day's number or a month's whole name ends the date, but "5 Apr. 2028" keeps its year. Two digits after an apostrophe are never a day, so "May '27" asks for no week.

A request for a week before the original one goes to the clerk too, since it may be a slip of the year.

## Limits

Wording can still be misread, so look over what was granted before you send the mails. Each of these is granted:

- **A doubt in another clause:** "Please defer me to 5 April. I doubt I could serve 5 April."
- **A range of days,** which may be when the juror is away. "Deferral request: 1 March to 12 March" and "Deferral request: 8 March - 19 March" both get 8 March.
- **Words after a date** that the words before it ask for, unless one is a known refusal: "I'd like the week of 5 April excluded", or "The proposed date of 5 April is inconvenient".
- **A refusal past its clause:** "I am not, however, available on 5 April", "Available on 5 April? No.", or a subject of "Week of 8 March" above "I am away that week". In mail that has only HTML, each `<div>` ends a sentence too.
- **A mistyped number that's in groups, has a hyphen or has the wrong length,** beside someone else's valid one. "My number is 1234-5678-3 and my wife's is 234567899. Please defer me to 5 April" defers the wife.
- **A number on the line after a date,** if there's no full stop or only an abbreviation's. "5 April" or "5 Apr." above "2028 Elm Street" is read as 2028, and "May" above "12 Elm Street" as 12 May.
- **A heading that looks like a greeting:** "Hi, Out Of Town:" above "Week of 5 April".

These go to the clerk, though they may be plain requests:

- A reply with an unbroken phone or reference number that's as long as a summons number.
- A date in single quotes that begins with a two-digit day, as in '12 April'.

## What's proved

The proofs start once the roll and the blackouts have been read, and a reply has been split into words, numbers and dates. They stop at what's handed over to be saved, mailed or printed. They don't rule out a crash.

**Whose reply it is**
- A deferral is granted only under a summons number that's written in the reply, that's on the roll and whose check digit is right. It has the roll's name and address, or the sender's address if the roll has none.
- A juror's number is found, whole or in groups, if no other number is next to it. A quotation is searched only if the juror's own words have no number of the right length. A reply is matched if just one of the numbers that were found is on the roll, and its subject and own words have no other unbroken number of that length.
- A reply whose subject and own words have two different unbroken numbers of a summons's length defers nobody. Telling which numbers are unbroken is only tested.
- A reply that was taken for automatic, damaged, deleted or the office's own gets nothing. Telling those apart is only tested.

**Which week it gets**
- The week that's read from a reply is the only one that some date in its subject or its own words can mean, and isn't the original week. Each word before that date is on the list of asking words, back to the last comma, bracket, end of a sentence or word such as "and". Which date a reply asks for, and that a clear request is read at all, is only tested.
- Nothing is granted unless that week starts after the original date. The juror gets that very week, unless it has begun, is blacked out or runs past the six months.
- A granted week starts on a Monday. Each day from then to Friday is after the original date and after today, is within six months of the original date, and is in no blackout term.
- If a date that's asked for, outside the original week, was marked as an earliest day, no week that starts before it is granted, whatever else the reply says. The juror gets the first allowed week from then on. Marking those dates is only tested.
- Otherwise no allowed week is nearer to the one that was read, and of two that are as near, the later is granted.
- A matched reply from which a later week was read can be granted, unless no week is allowed, or none from their earliest day on, or there's no address to confirm it to.

**The record**
- It never holds two deferrals for one summons number or one recorded `juror_id`. If the roll links two summonses after one has been deferred, the other gets nothing. A run never removes or alters a deferral that it read from there, except to mark its confirmation as written.
- Every juror with a reply that can be granted ends up with a deferral, and it's the first such reply that counts.
- Each reply has one outcome. That's "granted" just when the reply added a deferral, and "granted before" only if it has the fingerprint of the reply that the juror's deferral was granted for. Every other outcome is one for the clerk.
- Sorting the same replies again, against the same roll and blackouts, adds nothing to the record, on that day or a later one.

**The order of a run**
- It saves the record, then composes a mail for each pending deferral that the outbox wasn't found to confirm, and for no other. It marks them as written only once the outbox has been saved. What the outbox had is kept.
- The report is made from the outcomes of the replies that were read, as they were recorded.

## What's only tested

- Reading the roll, the blackouts, today's date and the mail, including that no message is skipped, and telling a juror's own words from a quotation.
- Splitting a reply into words, numbers and dates, including where a date ends, finding its greeting, and which words are on the lists.
- The rest of the rule about what comes before a date: other numbers and dates, "any week but", and a clause that carries on past an aside, a weekday's comma or the "if" of a doubt.
- The rule about what comes after a date, and that a list of weeks away isn't a request.
- Writing the record as CSV and reading it back, and so that a second run of the whole command grants nothing new.
- The text of the report and of the confirmations, and finding the confirmations that an outbox has.
- That each deferral is recorded first and confirmed once, despite a crash, a power cut, a failing disk or two runs at once.
- That the command agrees with a plain model on what's listed, recorded and mailed, as replies arrive and weeks pass between runs.
- That 4,000 generated replies get the weeks that a plain model gives them, and none if they ask for an earlier week or only doubt a date.

## What's checked at run time

- A record with two deferrals for one juror, or an outbox that confirms a summons that isn't on record, stops the run before it grants anything. So does a record or an outbox that isn't an ordinary file of its own.
