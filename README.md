# Deferral Reply Sorter

This tool answers jurors who email a court to put off their service. You give it the office's mailbox, the summons roll and the court's blackout weeks. It works out whose each reply is, and grants the week that they ask for or the nearest allowed one. Each juror gets at most one deferral, to a week within six months of their original date.

It writes a confirmation for each deferral, but sends nothing itself. Any reply that it can't settle is listed for you.

## Running it

Export the replies as an mbox file. To try the tool on the sample files in example/, run these commands in the project's folder:

```sh
stet build
tmp/main example/replies.mbox --roll example/roll.csv --blackouts example/blackouts.txt \
  --grants tmp/grants.csv --out tmp/outbox.mbox --from jury@court.example --today 2027-01-07
```

It prints this report:

```text
Granted:
  Reply 1 from ann@example.com, "Summons 1234-5678-2"
    123456782 Ann Lee: week of 2027-04-05, confirmation to ann@example.com
  Reply 2 from bo@example.com, "Re: Your jury summons"
    234567899 Bo Núñez: week of 2027-06-28 (asked for 2027-07-12), confirmation to bo@example.com

Not matched:
  Reply 3 from cy@example.net, "Jury duty"
    the check digit of 012345675 is wrong

Matched, but not granted:
  Reply 4 from di@example.com, "Summons 345678908"
    345678908 Di Shah: it doesn't clearly ask for a new week
  Reply 5 from ann@example.com, "Re: Summons 1234-5678-2"
    123456782 Ann Lee: already deferred to the week of 2027-04-05

5 replies: 2 granted, 0 granted before, 1 not matched, 2 matched but not granted
```

Bo asked for a week in the summer recess, and so got the nearest open one. The run also made two files:

- tmp/grants.csv is the record of deferrals. **Keep it, and name the same file in every run,** because it's what stops a second deferral.
- tmp/outbox.mbox has the confirmations for Ann and Bo.

It's safe to run the command again, which grants nothing new. If a run is cut short, the next one finishes its work. For real replies, name your own [files](#options-and-files) and leave out `--today`.

## What to do next

1. **Check each grant against its reply.** The tool can [misread a juror's words](#limits), and you can correct a week with a [`move`](#the-clerks-decisions).
2. **Send the confirmations** in the outbox with your mail program. Then move the outbox away, so that the next one has only new mail. Don't move it while a run is going.
3. **Settle the listed replies** in a file of decisions. Until you do, every run lists them again.

To begin that file, make it empty, and name it in the command:

```sh
touch tmp/decisions.txt
tmp/main example/replies.mbox --roll example/roll.csv --blackouts example/blackouts.txt \
  --grants tmp/grants.csv --out tmp/outbox.mbox --from jury@court.example --today 2027-01-07 \
  --decisions tmp/decisions.txt
```

The report now gives each listed reply a code, as in `Reply 3 [c46a31aafb279702]`. To grant a week yourself, write the summons number, the Monday and that code. To take a reply off the list without a grant, dismiss it. Put these lines in tmp/decisions.txt:

```text
grant 012345674 2027-05-03 c46a31aafb279702  # Cy mistyped the number
grant 345678908 2027-03-22 e30af935b6992f50  # agreed with Di by phone
dismiss f18de67d3a9f16fb                     # Ann keeps 5 April
```

Run the last command again. It adds two confirmations to the outbox, and prints this:

```text
Decided by the clerk:
  Line 1: 012345674 Cy Park: week of 2027-05-03, confirmation to cy@example.net
  Line 2: 345678908 Di Shah: week of 2027-03-22, confirmation to di@example.com

5 replies: 0 granted, 2 granted before, 0 not matched, 0 matched but not granted, 3 dismissed
```

From now on, **name the decisions in every run,** or the dismissed replies come back, and may be granted.

## What's proved and what's only tested

A rule that's proved holds for every input, while one that's tested has only been tried on many. In short, it's proved that a granted week is allowed and that the record gives nobody a second deferral. It's only tested that the tool understands what a juror wrote.

These rules are proved:

- A reply defers only a juror who is on the roll and whose check digit is right. Their number is written in it, unless it was matched by its sender. A reply with two different unbroken numbers of a summons's length, outside its quotations, defers nobody.
- A reply is matched by its sender only with `--by-sender`, and only if the roll has that address for one summons and the reply has no other row's number. A reply that a deferral was granted for never gets another that way.
- A granted week starts on a Monday that's after today and after the original date. It ends within six months of that date, and isn't blacked out. The same goes for your own grants and moves.
- The week that's read comes from a date in the juror's subject or own words, with only words of asking before it in its clause. It's never granted if it's before their original week, or if the reply was taken for automatic, damaged, deleted or the office's own.
- A reply that's granted gets the week that was read if that's allowed, and otherwise the nearest one that is. If the date was taken for their earliest day, it gets the first allowed week from then on. A matched reply from which a later week was read can be granted, unless there's no such week or no address to confirm it to.
- The record never holds two deferrals for one summons or one recorded `juror_id`, and a juror whom the roll links to a deferral gets no other. A run removes no deferral, and only a `move` changes its week.
- Every reply that was read has one outcome. A juror with no deferral gets one for their first reply that can be granted, unless it was dismissed, or is matched by its sender and was granted before. Sorting the same replies with the same files and options adds nothing to the record, on that day or a later one.
- A run saves nothing unless all of your grants and moves are then on record. It saves the record before it writes any mail, and marks a week as confirmed only once the outbox has been saved.

The proofs start once the files have been read and a reply has been split into words, numbers and dates. Each covers one step of a run, and they don't rule out a crash. These jobs are only tested:

- The tool reads the options and the files, finds each message with its sender and its groups of digits, and tells a juror's own words from a quotation or an automatic reply.
- It splits a reply into words, numbers and dates, and picks the date that the juror really asks for, or their earliest day. That includes which words count as asking, and exactly where a clause ends.
- It saves the record and reads it back, words the report and the mails, and names every bad line of the decisions.
- Each grant and move is confirmed once, and a juror's last mail gives the week on record, despite a crash, a power cut, a failing disk or two runs at once.
- The steps fit together. The whole command is compared with a plain model, run after run, and on 4,000 generated replies.

Every run also checks that the record's summons numbers are valid, that it has no juror twice, and that it has each summons that the outbox confirms.

## The finer rules

That is all that you need to begin. The rest of this page is for looking things up.

### Options and files

| Option | What it is |
|-|-|
| `--roll` | UTF-8 CSV with the columns `summons`, `name`, `email` (which may be blank) and `service_date` (YYYY-MM-DD). A summons number is digits, and ends in a Luhn check digit. If one person may have several summonses, give them the same value in a `juror_id` column. |
| `--blackouts` | A date, or `DATE to DATE`, on each line. A week is blacked out if any day from its Monday to its Friday is listed. `#` begins a comment. |
| `--decisions` | Optional. Your own grants, moves and dismissals. |
| `--grants` | The record of deferrals, which the first run creates. |
| `--out` | The mbox that confirmations are added to. |
| `--from` | The jury office's address. |
| `--today` | Optional. Only weeks that start after this date are granted, and it's today's if you leave it out. |
| `--by-sender` | Optional, and takes no value. A reply whose numbers match no juror is matched by its sender's address. |

Giving any option twice stops the run before anything is saved or reported, so put all the blackouts in one file, and all the decisions in another.

The exit code is 0 even if some replies are listed, 2 for a bad option or input, and 3 if something couldn't be saved or printed.

### Whose reply it is

A reply is matched if just one of its numbers is on the roll, whether that's typed whole or in groups, and whoever sent it. A quotation is searched only if the subject and the juror's own words have no number of the right length. The confirmation goes to the roll's address, or to the sender if the roll has none.

A reply matches nobody if its subject or own words also have a different unbroken number as long as a summons number, since that may be the sender's own, mistyped. A second number that's only quoted is ignored. So is one that's in groups or has a hyphen, unless it's on the roll too.

With `--by-sender`, a reply whose number is missing or old is matched to a summons if the roll has the address in its From for that summons and no other. The whole address has to be the same, but capitals and small letters count alike. The report then adds "(matched by sender)" to the line under its heading. These replies are still listed, just as they are without the option:

- A reply from an address that the roll doesn't have, or has for several summonses, even one juror's. A row that's left out for its check digit counts as one of them.
- A reply whose subject, own words or quotations have the number of any other row of the roll, even one that's left out. That's whole or in groups, whatever other numbers are beside it.
- A reply whose subject and own words have two different unbroken numbers of a summons's length, or one whose check digit fails.
- A reply that a deferral on record was granted for, where it would get another by its sender, as when its juror has been taken off the roll. A new reply from that address is matched as usual.
- Automatic replies, bounces, and damaged, deleted or the office's own messages.

An old number, a ZIP code such as 62704-1234, or the sender's own quoted number doesn't stop a match by sender. Leave the option out if you don't trust the roll's addresses. Deferrals that were granted with it still stand, though their replies are then listed as not matched.

### Which week it asks for

A date counts as a request only if the English around it asks for it, as in "please defer me to 5 April" or "could I serve the week of April 5?", and not "I'm away on 5 April". A request for a week before the original one is listed, since it may be a slip of the year.

Every word before the date in its clause has to be one that the tool knows as part of asking: a greeting or courtesy, a way to ask, or what is to be moved (me, it, my jury service, the summons number, the original date). Any other word there, such as a reason, a place or a doubt, gets the reply listed, and so does "any week but" or "anything but". A reason in a clause or sentence of its own does no harm. The words are in [src/wording.stet](src/wording.stet).

If the asking comes after the date, as in "5 April would suit me", the same goes for the words after it, up to the end of the clause or a sign-off such as "thanks". So "8 March is a work day" asks for nothing.

A greeting on the first line of the juror's own words is a sentence of its own, however it's punctuated. It's "Dear", "Hi", "Hello", "Good morning", "Good afternoon", "Good evening" or "Your Honor", and then at most four words of a name or title. Each of those is "of" or begins with a capital, and isn't "I" or a contraction of it.

A date that's asked for just after "from", "until", "till", "starting", "beginning" or "commencing" is the juror's earliest day, even if they also ask for that week in other words. "On", "the" and a weekday may come between. They get the first allowed week that starts on or after that day, so "I'm available from Thursday 8 April" gets 12 April, and the reply is listed if there's none. "The week starting 8 April" only names the week of 5 April, and in "until the week of 8 April" the earliest day is that Monday.

A full stop after a day's number or a month's whole name ends the date, but "5 Apr. 2028" keeps its year. Two digits after an apostrophe are never a day, so "May '27" asks for no week.

A number and a month's name, in either order, aren't one date if a colon, or a dash with a space beside it, is between them. So "Preference 1: June 14th" and "Please defer me to May - 2 of my staff are off" are listed. "5-Apr-2027" is a date, and so is one that's only broken across lines.

### The clerk's decisions

The file has one decision on each line. Blank lines are skipped, and `#` begins a comment.

- `grant SUMMONS YYYY-MM-DD [CODE]` defers a juror to the week of that Monday. The confirmation goes to the roll's address, or else to the sender of the reply with that code.
- `move SUMMONS YYYY-MM-DD [CODE]` changes the week on record, and confirms it to the address on record. It's still the juror's one deferral, and six months still count from the original date. A summons may have only one line, so replace any that it has.
- `dismiss CODE` marks a reply as dealt with, and so does a code on a grant or a move. The reply is then only counted, and a deferral that was granted for it stands. A code that no reply has is ignored.

Decisions are carried out in order, before any reply, and whatever the replies say. Removing a line brings its reply back, and undoes no grant or move.

A bad line stops the run with exit code 2, before anything is saved or reported, and every one is named with its reason. A line is bad if it can't be read, or an earlier line has its summons. Otherwise a line whose week is already on record for its summons can stay for good. Any other is bad if:

- its date isn't the Monday of an allowed week. No nearer week is tried.
- it grants to a summons that isn't on the roll, to a juror who has a deferral under any summons, or with no address to confirm to.
- it moves a deferral that isn't on record, or whose week has begun.

### The record and the outbox

The record is CSV, with a row for each deferral. Its `reply` column has the code of the reply that was granted, and a clerk's grant has no `reply` or `requested_week`. The last column, `moved_from`, has the weeks that a deferral had before. A record without that column gains it in the next run, and earlier versions of the tool then refuse it.

A summons in the record has to be just digits, with a right check digit, though it may have lost its leading zeros. Any other, such as `1234-5678-2` or a spreadsheet's `1.2E+08`, stops the run with exit code 2, and the message gives its line. So does a second row for one summons or `juror_id`.

A run also stops if the outbox confirms a summons that isn't on record. So to undo a deferral, remove its row, its mails, and the juror's reply or your own line. The record and the outbox have to be two ordinary files, not pipes or devices, and neither may be an input.

## Limits

The examples here are for a juror who is summoned for 1 March 2027, with the sample's blackouts.

### Wording that's granted wrongly

- **Days away may be taken for a request.** "I would like March 8 - March 19 off." is granted 8 March. So are "Deferral request: 1 March to 12 March", the same with "8 March - 19 March" or "8 March - 19", and "I will attend on 1 March, but I need to be free on 10 March".
- **A doubt or a refusal in another clause is missed,** as in "Please defer me to 5 April. I doubt I could serve 5 April", "I am not, however, available on 5 April", "Available on 5 April? No.", or a subject of "Week of 8 March" above "I am away that week". In mail that has only HTML, each `<div>` ends a sentence too.
- **Words after a requested date are ignored,** unless one is a known refusal. So "I'd like the week of 5 April excluded" and "The proposed date of 5 April is inconvenient" are granted.
- **Corrections, regrets and withdrawals are missed.** "5 April, sorry, I mean 12 April" gets 5 April, and "I wish I could attend on 8 March, but I am away" gets 8 March. "Please cancel my request" is granted if its subject repeats the request, even if you dismissed the first reply.
- **An earliest day is missed if it isn't a request, or is in other words.** "I'm not free until 5 July. Please defer me to 5 July" gets 28 June. So do "12 July at the earliest", "12 July onwards" and even "a week from 12 July onwards". "Until maybe 8 April" and "The earliest I can serve is Thursday 8 April" get 5 April.
- **The nearest week may be one that the juror ruled out.** "26 July at the latest" gets 16 August. "12 July. I'm away all of June" gets 28 June, and so does "12 July or 3 May".
- **Other things can be read as dates.** "Available 24/7" is read as 24 July, even in a signature, and "The 12th may be best" as 12 May. "Preference 1 June 14th" is read as 1 June, and "May—2 of my staff" as 2 May.
- **A date can gain or lose a number.** Without a full stop, "5 April" or "5 Apr." above "2028 Elm Street" is read as 2028, and "May" above "12 Elm Street" as 12 May. "5 April - 2026" loses its year, and gets 5 April 2027.
- **A date that can be read two ways is ignored if one way is in the original week.** "Please defer me until 3/5/2027. I could serve 5 April" gets 5 April.
- **Ticks and some strikeouts aren't seen.** "[ ] 5 April" above "[x] 12 April" gets 5 April. A date that's struck out is still read if a style does it, or if the mail also has it as plain text.
- **A heading can pass for a greeting,** as "Hi, Out Of Town:" does above "Week of 5 April".
- **The court's own words can be granted** if they're quoted with no ">", under a line such as "---- On … wrote ---", "El … escribió:" or ">>> Jury Office … >>>".
- **An out-of-office notice can be granted** if it has no automatic header, and a subject such as "Out of Office" or "[EXTERNAL] Automatic reply". With `--by-sender` it needs no number, so "I will be available from 15 March" gets that week.

### Replies that defer the wrong juror

- **A mistyped number is ignored if it's in groups, has a hyphen or has the wrong length.** So "My number is 1234-5678-3 and my wife's is 234567899. Please defer me to 5 April" defers the wife.
- **With `--by-sender`, a request for someone else defers its sender,** if the other's number is missing or old, has lost its zeros, or is mistyped in groups, in a quotation or at the wrong length. If the roll is then corrected so that the reply matches the other juror, it defers them too. From isn't checked for forgery.
- **With `--by-sender`, an old reply that you settled counts as new** once its line is removed and its address has passed to another summons, since the record doesn't name it.

### Plain requests that are listed

- A ZIP code such as 62704-1234 hides a number that's only quoted, and is reported as a wrong check digit.
- A number in groups, such as 1234 5678 2, isn't found just above a phone number.
- A body that begins "From: Ann Lee" is all taken as quoted, so it asks for no week.
- An unbroken phone, ZIP or reference number that's as long as a summons number is taken for one. `--by-sender` doesn't help if its check digit fails.
- A row that's left out of the roll still counts for the length of a summons number. If it has a digit too many, other jurors' ten-digit phone numbers are taken for summons numbers.
- With `--by-sender`, an old number just before the date holds it back, as in "Please defer summons 390000008 to 5 April".
- A date in single quotes isn't read if it begins with a two-digit day, as in '12 April'.
- A week and an earliest day inside it count as two weeks, as in "Please defer me to 5 April. I'm available from Thursday 8 April".

### Files and mail

- **A reply is lost without warning after a separator that isn't recognized,** because it's read as part of the one before. That happens after `From MAILER-DAEMON` alone or a date like `1/4/2027 9:00:00 AM`, and where joined mailboxes have a byte order mark or no line end between them.
- **Lines that end in a bare CR are read as one.** So everything after a comment in such a file of blackouts or decisions is lost without warning.
- **A person with two summonses is deferred twice** if the roll's column is named `JurorID` or `juror-id`, or their ids differ as `007` and `7` do.
- **A record that has lost whole rows isn't noticed once the outbox is moved away,** and those jurors can be deferred again.
- **A link between `--out` and `--grants` isn't refused if its file doesn't exist yet.** The run records its grants, writes no mail, and exits with 3.
- **A run that's cut short may never show its grants.** The next one only counts them as "granted before", so check them in the record, which doesn't say which were matched by sender.
- **A week that's moved before its own mail was written still gets that mail,** just before the move's.
- **A move ignores a corrected roll.** It goes by the original date and the address on record.
- **With no address on the roll, a confirmation may miss the juror.** It goes to the reply's From in spite of any Reply-To. A `grant`'s goes to the sender of whichever reply it names, even a bounce or another juror's. The report shows the address.
- **Two replies with no Message-ID share a code if they differ only in what they quote,** and dismissing one then dismisses both.
- **A confirmation doesn't explain an earliest day.** It calls the week "the nearest week that we can" offer, though an earlier one may be nearer.

## For programmers

src/main.stet is the command. It takes each reply through src/replies.stet, src/matching.stet and src/judging.stet, and then src/clerk.stet and src/settling.stet change the record, which is in src/ledger.stet. The tests of the whole command are in src/command/, and [NOTES.md](NOTES.md) has the rules that must always hold. To check a change, run `stet prove --thorough` and then `stet test --thorough --scripts`.
