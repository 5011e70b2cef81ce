# Deferral Reply Sorter

Reads an mbox of jurors' emailed replies, matches each to a summons number, and grants the week that it asks for or the nearest allowed one. It adds a confirmation for each deferral to an outgoing mbox, and lists the replies that need a clerk, who can settle them in a file of decisions. It sends nothing itself.

## Running it

Build it, and try it on the files in example/:

    stet build
    tmp/main example/replies.mbox --roll example/roll.csv --blackouts example/blackouts.txt \
      --grants tmp/grants.csv --out tmp/outbox.mbox --from jury@court.example --today 2027-01-07

That prints [this report](test/report.txt).

| Option | What it is |
|-|-|
| `--roll` | UTF-8 CSV with the columns `summons`, `name`, `email` (which may be blank) and `service_date` (YYYY-MM-DD). A summons number is digits, and ends in a Luhn check digit. If one person may have several summonses, give them the same value in a `juror_id` column. |
| `--blackouts` | A date, or `DATE to DATE`, on each line. A week is blacked out if any day from its Monday to its Friday is listed. `#` begins a comment. |
| `--decisions` | Optional. The clerk's own grants, moves and dismissals, as [below](#the-clerks-decisions). Once you keep one, **name it in every run,** or its dismissed replies come back, and may be granted. |
| `--grants` | The tool's record of every deferral, as CSV, which the first run creates. **Keep it, and name the same file in every run.** It's what stops a second deferral. |
| `--out` | The mbox that confirmations are added to. **Move it away once you've sent them,** so that the next one has only new mail, but not while a run is going. |
| `--from` | The jury office's address. |
| `--today` | Only weeks that start after this date are granted. Leave it out to use today's. |
| `--by-sender` | Optional, and takes no value. A reply whose numbers match no juror is matched by its sender's address, as [below](#matching-by-sender). |

Giving any option twice stops the run before anything is saved or reported, so put all the blackouts in one file, and all the decisions in another.

The exit code is 0 even if some replies need a clerk, 2 for a bad option or input, and 3 if something couldn't be saved or printed. If a run is cut short, run it again, and it finishes the work.

A reply's numbers match nobody if its subject and the juror's own words have a number that's on the roll, and a different unbroken number as long as a summons number, since that may be the sender's own, mistyped. A second number that's only quoted is ignored. So is one that's in groups or has a hyphen, unless it's on the roll too.

A date counts as a request only if the English around it asks for it, as in "please defer me to 5 April" or "could I serve the week of April 5?", and not "I'm away on 5 April".

It's granted only if every word before it in its clause is one that the tool knows as part of asking: a greeting or courtesy, a way to ask, or what is to be moved (me, it, my jury service, the summons number, the original date). Any other word there, such as a reason, a place or a doubt, sends the reply to the clerk, and so does "any week but" or "anything but" before the date. A reason in a clause or sentence of its own does no harm. The words are listed in [src/wording.stet](src/wording.stet).

A greeting on the first line of the juror's own words is a sentence of its own, however it's punctuated. It's "Dear", "Hi", "Hello", "Good morning", "Good afternoon", "Good evening" or "Your Honor", and then at most four words of a name or title. Each of those is "of" or begins with a capital, and isn't "I" or a contraction of it.

If the asking comes after the date, as in "5 April would suit me", the same goes for the words after it, up to the end of the clause or a sign-off such as "thanks". So "8 March is a work day" asks for nothing.

A date that's asked for just after "from", "until", "till", "starting", "beginning" or "commencing" is the juror's earliest day, even if they also ask for that week in other words. "On", "the" and a weekday may come between. They get the first allowed week that starts on or after that day, so "I'm available from Thursday 8 April" gets 12 April, and the reply is listed if there's none. "The week starting 8 April" only names the week of 5 April, and in "until the week of 8 April" the earliest day is that Monday.

A full stop after a day's number or a month's whole name ends the date, but "5 Apr. 2028" keeps its year. Two digits after an apostrophe are never a day, so "May '27" asks for no week.

A number and a month's name, in either order, aren't one date if a colon, or a dash with a space beside it, is between them. So "Preference 1: June 14th" and "Please defer me to May - 2 of my staff are off" go to the clerk. "5-Apr-2027" is a date, and so is one that's only broken across lines.

A request for a week before the original one goes to the clerk too, since it may be a slip of the year.

## Matching by sender

With `--by-sender`, a reply whose number is missing or old is matched to a summons if the roll has the address in its From for that summons and no other. The whole address has to be the same, but capitals and small letters count alike. A reply that its number matches is that juror's, whoever sent it.

Such a reply is then treated like any other. In the report, the line under its heading ends with "(matched by sender)", whether it's granted or not.

These are listed just as they are without the option:

- A reply from an address that the roll doesn't have, or has for several summonses, even one juror's. A row that's left out for its check digit counts as one of them.
- A reply whose subject, own words or quotations have the number of any other row of the roll, even one that's left out. That's whole or in groups, whatever other numbers are beside it.
- A reply whose subject and own words have two different unbroken numbers of a summons's length, or one whose check digit fails.
- A reply that a deferral on record was granted for, where it would get another by its sender, as when its juror has been taken off the roll. A new reply from that address is matched as usual.
- Automatic replies, bounces, and damaged, deleted or the office's own messages.

An old number, a ZIP code such as 62704-1234, or the sender's own quoted number doesn't stop the match.

Leave the option out if you don't trust the roll's addresses. Deferrals that were granted with it still stand, though their replies are then listed as not matched.

## The clerk's decisions

The file may be empty. Blank lines are skipped, and `#` begins a comment.

    grant 345678908 2027-05-03                   # by phone
    grant 012345674 2027-05-03 0123456789abcdef  # and this reply is dealt with
    move  234567899 2027-08-16
    dismiss fedcba9876543210

- `grant SUMMONS YYYY-MM-DD [CODE]` defers a juror to the week of that Monday. The confirmation goes to the roll's address, or else to the sender of the reply with that code.
- `move SUMMONS YYYY-MM-DD [CODE]` changes the week on record, and confirms it to the address on record. It's still the juror's one deferral, and six months still count from the original date. A summons may have only one line, so replace any that it has.
- `dismiss CODE` marks a reply as dealt with, and so does a code on a grant or a move. The reply is then only counted, and a deferral that was granted for it stands. A code that no reply has is ignored.

With this option, the report gives each reply's code in brackets. It begins with the grants and moves that the run made, and ends with the number of replies dismissed.

Decisions are carried out in order, before any reply, and whatever the replies say. Removing a line brings its reply back, and undoes no grant or move.

A bad line stops the run with exit code 2, before anything is saved or reported, and every one is named with its reason. A line is bad if it can't be read, or an earlier line has its summons. Otherwise a line whose week is already on record for its summons can stay for good. Any other is bad if:

- its date isn't the Monday of an allowed week. No nearer week is tried.
- it grants to a summons that isn't on the roll, to a juror who has a deferral under any summons, or with no address to confirm to.
- it moves a deferral that isn't on record, or whose week has begun.

A summons in the record has to be just digits, with a right check digit, though it may have lost its leading zeros. Any other, such as `1234-5678-2` or a spreadsheet's `1.2E+08`, stops the run with exit code 2, and the message gives its line.

In the record, a clerk's grant has no `requested_week` or `reply`, and the last column, `moved_from`, has the weeks that a deferral had before. A record without that column gains it in the next run, and earlier versions of the tool then refuse it.

## Limits

Wording can still be misread, so look over what was granted before you send the mails, and correct it with a `move`. Each of these is granted:

- **A doubt in another clause:** "Please defer me to 5 April. I doubt I could serve 5 April."
- **A range of days,** which may be when the juror is away. "Deferral request: 1 March to 12 March" gets 8 March, and so do "8 March - 19 March", "8 March - 19" and "March 8 - March 19" there.
- **Words after a date** that the words before it ask for, unless one is a known refusal: "I'd like the week of 5 April excluded", or "The proposed date of 5 April is inconvenient".
- **A refusal past its clause:** "I am not, however, available on 5 April", "Available on 5 April? No.", or a subject of "Week of 8 March" above "I am away that week". In mail that has only HTML, each `<div>` ends a sentence too.
- **A mistyped number that's in groups, has a hyphen or has the wrong length,** beside someone else's valid one. "My number is 1234-5678-3 and my wife's is 234567899. Please defer me to 5 April" defers the wife.
- **A number on the line after a date,** if there's no full stop or only an abbreviation's. "5 April" or "5 Apr." above "2028 Elm Street" is read as 2028, and "May" above "12 Elm Street" as 12 May.
- **A field's number just before a month,** with no colon or spaced dash between them. "Preference 1 June 14th" is read as 1 June, and gets 31 May.
- **A year that a colon or a spaced dash parts from its month.** It isn't read, so "Please defer me to 5 April - 2026" gets 5 April 2027.
- **A heading that looks like a greeting:** "Hi, Out Of Town:" above "Week of 5 April".
- **An earliest day that isn't a request,** or that has other words before it, as in "until maybe 8 April". It doesn't count, so "I'm not free until 5 July. Please defer me to 5 July" gets the nearest week, which is 28 June if July is blacked out.
- **With `--by-sender`, a request on someone else's behalf** that doesn't have their number as the roll has it. If that's missing or old, or is mistyped in groups, in a quotation or at the wrong length, the reply defers the juror whose address it came from, and From isn't checked for forgery. If the roll is then corrected so that the reply matches the other juror, it defers them too.
- **With `--by-sender`, an old reply that the clerk settled,** once its line is removed and its address has passed to another summons. The record doesn't name it, so it counts as a new reply.

These go to the clerk, though they may be plain requests:

- With `--by-sender`, a reply whose subject or own words have an unbroken number of a summons's length whose check digit fails. It may be the sender's own, mistyped, or a ZIP code with no hyphen, but nobody can tell.
- With `--by-sender`, an old number just before the date, as in "Please defer summons 390000008 to 5 April".
- A reply with an unbroken phone or reference number that's as long as a summons number, unless it's matched by its sender.
- A date in single quotes that begins with a two-digit day, as in '12 April'.
- A week and an earliest day inside it, which count as two weeks: "Please defer me to 5 April. I'm available from Thursday 8 April", or "Please defer me to 8 April. I'm available from 8 April".

A confirmation doesn't explain an earliest day. A juror who is free from a blackout week reads that theirs is "the nearest week that we can" offer, though an earlier one may be nearer.

If a run was cut short, and a week is moved before its own confirmation was written, that mail still goes, just before the move's.

If the roll has no address for a juror, a `grant` is confirmed to the sender of the reply that it names, even if that reply was taken for a bounce or for the office's own. The report shows the address.

## What's proved

The proofs start once the roll, the blackouts and the decisions have been read, and a reply has been split into words, numbers and dates. They stop at what's handed over to be saved, mailed or printed. They don't rule out a crash.

Each rule is proved of one step of a run, such as judging a reply or adding to the record. How the steps are joined is mostly only tested: that replies are judged by the roll, the blackouts and the date that were read, and that every new grant and move is in the record that's saved.

The first two lists are about the deferrals that replies get.

**Whose reply it is**
- A deferral is granted only under a summons number that's on the roll and whose check digit is right. Unless the reply was matched by its sender, that number is written in it. The deferral has the roll's name and address, or the sender's address if the roll has none.
- A juror's number is found, whole or in groups, if no other number is next to it and none of it was taken for a date. A quotation is searched for it only if the juror's own words have no number of the right length. A reply is matched if just one of the numbers that were found is on the roll, and its subject and own words have no other unbroken number of that length.
- With `--by-sender`, a reply whose numbers match nobody is matched by its sender if the roll has that address for exactly one summons, unless one of the next three rules stops it. No other reply is matched by its sender, or is read or matched differently because of the option. Finding the address in From, and counting the addresses of rows with a wrong check digit, is only tested.
- No reply is matched by its sender if its subject, own words or quotations have another row's number, whole or in groups, or if its subject or own words have an unbroken number of a summons's length whose check digit fails. Finding the groups of digits, and keeping the numbers of rows that are left out, is only tested.
- A reply whose subject and own words have two different unbroken numbers of a summons's length defers nobody, whoever sent it. Telling which numbers are unbroken is only tested.
- A reply that was taken for automatic, damaged, deleted or the office's own gets nothing. Telling those apart is only tested.

**Which week it gets**
- The week that's read from a reply comes from a date in its subject or its own words, and isn't the original week. Each word before that date is on the list of asking words, back to the last comma, bracket, end of a sentence or word such as "and". It's only tested that this is the date which the juror asks for, that a clear request is read at all, and that a date like 4/5/2027, which can be read two ways, goes to the clerk.
- Nothing is granted unless that week starts after the original date. The juror gets that very week, unless it has begun, is blacked out or runs past the six months.
- A granted week starts on a Monday. Each day from then to Friday is after the original date and after today, is within six months of the original date, and is in no blackout term.
- If a date was taken for the juror's earliest day, they get the first allowed week from then on, and never an earlier one. Finding that day is only tested, and a date that could be in the original week doesn't count.
- Otherwise no allowed week is nearer to the one that was read, and of two that are as near, the later is granted.
- A matched reply from which a later week was read can be granted, unless no week is allowed, or none from their earliest day on, or there's no address to confirm it to.

**The clerk's decisions**
- A grant is made only if its summons is on the roll, the juror has no deferral under any summons, and its date is the Monday of an allowed week. It's for that very week. Which address is used is only tested.
- A move is made only if its summons is on record with a week that hasn't begun, and its date is the Monday of a week that's allowed for the original date on record.
- A run grants replies, and saves, only if no line was found unreadable and every grant and move is then on record. If they all were already, they change nothing, whatever the roll, the blackouts or the date now say. That a run accepts new lines that are good is only tested.
- A reply is counted as dismissed just when its code is among those that were read, and then it's never granted.

**The record**
- It opens only if each summons in it is just digits, with a right check digit, which is checked in every run. That every record which the tool wrote does open is only tested.
- It never holds two deferrals for one summons number or one recorded `juror_id`. If the roll links two summonses after one has been deferred, the other gets nothing, even if the first has lost its leading zeros. A run never removes or alters a deferral that it read from there, except to mark a confirmation as written, or to change its week as a `move` line says. It keeps the weeks that it had before.
- Every juror with a reply that can be granted, and isn't dismissed, ends up with a deferral, unless the next rule stops it. If they had none, it's the first such reply that counts.
- A reply never gets a deferral by its sender if one on record was granted for a reply with its code. Where it would have, it's listed for the same reason as without the option.
- Each reply has one outcome. That's "granted" just when the reply added a deferral, and "granted before" only if it has the same code as the reply that the juror's deferral was granted for. Every other outcome is "dismissed", or one for the clerk.
- Sorting the same replies again, against the same roll, blackouts and dismissals, and with `--by-sender` both times or neither, adds nothing to the record, on that day or a later one.

**The order of a run**
- It saves the record before it writes any mail, and writes mail only for weeks that the record has as waiting for a confirmation. It marks them as confirmed only once the outbox has been saved. It's only tested that each of those weeks gets one mail, and that the outbox keeps what it had.
- The report is made from this run's outcomes for the replies, and the clerk's changes.

## What's only tested

- Reading the options, the roll, the blackouts, the decisions, today's date and the mail, including that no message is skipped, and telling a juror's own words from a quotation.
- Splitting a reply into words, numbers and dates, including where a date ends, finding its greeting, and which words are on the lists.
- The rest of the rule about what comes before a date: other numbers and dates, "any week but", and a clause that carries on past an aside, a weekday's comma or the "if" of a doubt.
- The rule about what comes after a date, and that a list of weeks away isn't a request.
- Writing the record as CSV and reading it back, and so that a second run of the whole command grants nothing new.
- The text of the report and of the confirmations, and finding the confirmations that an outbox has.
- That every bad line is named, with the right reason, and that the report lists each grant and move that the clerk made.
- That each grant and move is recorded first and confirmed once, and that a juror's last mail gives the week on record, despite a crash, a power cut, a failing disk or two runs at once.
- That the command agrees with a plain model on what's listed, recorded and mailed, as replies arrive, the clerk decides, weeks pass and `--by-sender` comes and goes between runs.
- That 4,000 generated replies get the weeks that a plain model gives them, and none if they ask for an earlier week or only doubt a date. The clerk then grants, moves and moves back their weeks, and each mail has a Message-ID of its own.
- That among 2,000 jurors, those with an address of their own get the same record and mail by sender as by number, apart from the reply's code, and the rest get none.

## What's checked at run time

- A record with a summons that isn't a valid number, or with two deferrals for one juror, or an outbox that confirms a summons that isn't on record, stops the run before it grants anything. So does a record or an outbox that isn't an ordinary file of its own.
