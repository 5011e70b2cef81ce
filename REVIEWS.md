# Reviews

## 7 January 2027, at 8f4ae59

**Tried,** on the built program: about 130 wordings, 38 forms of From, quotations, HTML, automatic
mail and mbox separators; odd names and ids through the record; a record cut at every byte; links;
the outbox as the mailbox; a roll that changes between runs; grants, moves and moves back; and six
runs at once. 18,000 random requests got the weeks that a separate model gave them. 50,000 replies
take 1 s, and no long reply was slow. Nothing panicked.

The cases below use example/roll.csv, example/blackouts.txt and `--today 2027-01-07`. Unless one says
otherwise, the reply is from ann@example.com, with the subject "Summons 123456782". Ann is summoned
for 1 March.

### Bugs, worst first

1. **With `--by-sender`, a reply that was already granted defers a second person.**
   - Input: add `456789015,Al Lee,ann@example.com,2027-03-08` to the roll. Run on "Please defer me to
     5 April.", which defers Ann by her number. Take Ann's row off the roll, and run again with the
     same mailbox and record.
   - Right: nothing new. The record has this very reply, and the number in it, as Ann's. SPEC.md says
     that the same mailbox grants nothing new, and Al never asked. NOTES.md lets a corrected roll
     grant more, and README.md warns of a request on someone else's behalf, but this one is Ann's own.
   - Did: deferred Al to 5 April, and mailed him "This is the week that you asked for". Two rows of
     the record have the same `reply`. Likewise, with next year's roll (just Ann, as 456789015, for
     2028-03-06, and `--today 2028-01-07`), the old reply deferred her new summons to 3 April 2028.
2. **"24/7" is granted as 24 July.**
   - Input: "Thanks, I will be there on 1 March.", a blank line, and the signature "Ann Lee",
     "Lee Plumbing Ltd.", "Available 24/7". Or "I will attend as summoned. I am available 24/7."
   - Right: listed, since she asks for no week.
   - Did: deferred her to 16 August "(asked for 2027-07-26)". Under a plain request for 5 April, the
     same signature gets it listed as asking for two weeks.
3. **The verb "may" is granted as the month.**
   - Input: "Could I move to April? The 12th may be best for me."
   - Right: 12 April, or listed, as it is with "would" for "may".
   - Did: granted the week of 10 May.
4. **A day that the juror needs to keep free is granted.**
   - Input: "I will attend on 1 March, but I need to be free on 10 March." Or "I can serve on 1 March.
     Would I have to attend on 10 March?"
   - Right: listed. She accepts her date, and README.md says that a date counts only if the English
     around it asks for it. None of its limits names this.
   - Did: deferred her to the week of 8 March, the one that she can't do.
5. **A date that's struck out is granted.**
   - Input: the HTML `Please defer me to <span style="text-decoration:line-through">5 April</span>
     12 April.` Or a multipart/alternative mail with `<s>5 April</s> 12 April` in its HTML, and
     "5 April 12 April" in its plain part.
   - Right: 12 April, or listed. NOTES.md says that text that's struck out in HTML isn't read.
   - Did: granted 5 April.
6. **A date that can be read two ways is ignored if one way is in the original week.**
   - Input: "Please defer me until 3/5/2027. I could serve 5 April."
   - Right: listed, as NOTES.md says of such a date, and as it is for "to 4/5/2027" beside 12 April.
   - Did: granted 5 April, though her earliest day may be 3 May.
7. **Blackouts are lost without warning if the file's lines end in a bare CR.** Such files are rare.
   - Input: the blackouts `# 2027\r2027-04-05\r`, and "Please defer me to 5 April."
   - Right: 12 April, or exit code 2, which such a file gets if it has no comment. SPEC.md rules out
     a blackout week.
   - Did: granted 5 April. A file of decisions like that is ignored in the same way.
8. **`--out` may be a link to a `--grants` that doesn't exist yet,** or the other way round.
   - Input: `ln -s g o`, and then a first run with `--grants g --out o`.
   - Right: exit code 2 before anything is granted, as README.md says under "What's checked at run
     time".
   - Did: recorded the grants, wrote no mail, and exited with 3, saying "the file isn't an mbox" and
     to run it again.

### Known gaps that could hurt a juror, for the owner to decide

README.md or NOTES.md names or allows each of these. I saw each one happen.

- **With `--by-sender`, a ZIP code changes who is deferred.** "I write for my husband. Please move it
  to 5 April.", with the subject "Re: Your jury summons" and above a quoted "Your summons number is
  234567899", defers Bo. With "62704-1234" in the signature, it defers Ann.
- **With `--by-sender`, an out-of-office notice needs no number to be granted.** With no automatic
  header, "I will be available from 15 March" under the subject "Out of Office" gets 15 March. The
  subjects "Out of Office AutoReply: …" and "[EXTERNAL] Automatic reply: …" aren't recognized either.
- **An earliest day in other words is called early.** "Please defer me to 12 July at the earliest",
  "I am available 12 July onwards" and "I'm not free until 5 July. Please defer me to 5 July" all get
  28 June. "The earliest I can serve is Thursday 8 April" gets 5 April.
- **Refusals and days away are granted:** "I am not, however, available on 5 April", "Available on
  5 April? No.", "I'd like the week of 5 April excluded", "Deferral request: 8 March - 19 March", and
  "Hi, Out Of Town:" above "Week of 5 April".
- **A mistyped number in groups defers someone else:** "My number is 1234-5678-3 and my wife's is
  234567899. Please defer me to 5 April", with no number in the subject, defers 234567899.
- **A street number is read into a date.** "Please defer me to 5 April" above "2028 Elm Street" gets
  23 August.
- **A record that has lost whole rows isn't noticed once the outbox is moved away.** Those jurors can
  then be deferred again, to another week.

## 7 January 2027, second review, at 09245ee

The code is as it was for the review above, so its bugs still stand, and aren't repeated here.

**Tried,** on the built program: repeated options; rolls and records that were edited by hand or by
a spreadsheet; replies laid out as forms, lists and tables; attachments, charsets and other mail
programs' quotations; joined mailboxes; pipes, time zones and a full disk under the report. Runs of
6,000 grants that were killed at different moments each ended with one mail for each juror. 19 odd
senders' addresses blocked no mail, and 30,000 moves went through. 90,000 mangled replies and service
dates in the years 0 and 9999 caused no panic.

The cases use the same files, date, sender and subject as above.

### Bugs, worst first

1. **If `--blackouts` is given twice, the first file is dropped without a word.**
   - Input: `--blackouts example/blackouts.txt --blackouts winter.txt`, where winter.txt has
     `2027-12-27`, and "Please defer me to 12 July."
   - Right: 28 June, or exit code 2. SPEC.md rules out a blackout week, and the clerk named this one.
   - Did: granted and confirmed 12 July, in the summer recess. With `--decisions` twice, it granted a
     reply that the first file dismisses.
2. **A form's field number is granted as the day.**
   - Input: "Preference 1: June 14th" above "Preference 2: June 21st". Or "Preferred week 1: June 7,
     2027". Or "Preferred date 1: May 24th, 2027".
   - Right: the week that's written, or listed. "Preference: June 14th" gets 14 June.
   - Did: granted 31 May, 31 May and 3 May, each as the week that was asked for. "Please defer me to
     May - 2 of my staff are off in March" likewise got 3 May.
3. **A mistyped row of the roll changes how other jurors' replies are matched.**
   - Input: add `4567890155,Ed Fox,ed@example.com,2027-03-01`, which has a digit too many. Ann
     writes "Please move it to 5 April.", signs it "Ann" and "217-555-0123", and quotes "> Your summons
     number is 234567899". The subject is "Re: Your jury summons".
   - Right: Bo is deferred, as he is without that row. NOTES.md and the warning say that the row is
     left out, and the ticket says that a reply which its number matches is that juror's.
   - Did: with `--by-sender`, deferred Ann. Without it, listed the reply because "the check digit of
     2175550123 is wrong". Ann's own plain request, signed "2175550123", was listed as having two
     summons numbers.
4. **A record with a summons that isn't plain digits gives that juror a second deferral.**
   - Input: add a deferral that was made by hand to the record, with the hyphens that the roll and
     the decisions allow: `1234-5678-2,,Ann Lee,ann@example.com,2027-03-01,,2027-04-05,,written,`.
     Then run on "Please defer me to 3 May."
   - Right: already deferred, as it is with `123456782`, or exit code 2. NOTES.md says that any fault
     in the record stops the run, and README.md that it never holds two deferrals for one number.
   - Did: granted and confirmed 3 May, and saved both rows. Once the outbox has been moved away, a
     row whose summons was changed to `1.23457E+08`, or gained a trailing space, does the same.
5. **The option that isn't ticked is granted.**
   - Input: the lines "Preferred week:", "[ ] 5 April" and "[x] 12 April". Or the same with ☐ and ☒,
     or with HTML checkboxes. Or "Available:", "5 April ❌" and "12 April ✅".
   - Right: 12 April, or listed, as it is with "( )" and "(x)".
   - Did: granted 5 April.
6. **"A week from 12 July onwards" gets a week before 12 July.**
   - Input: "Please defer me to a week from 12 July onwards."
   - Right: 16 August, as with "a date from 12 July onwards" or "a week starting from 12 July", or
     listed. README.md says that a date just after "from" is the earliest day, and see rule 10.
   - Did: granted 28 June. "A week from 8 April onwards" got 5 April.
7. **Once leading zeros are lost, a `juror_id` that's added later doesn't stop a second deferral.**
   - Input: a roll with Cy Park as both 012345674 and 345678908, and no ids. Defer the first. Change
     its summons in the record to `12345674`, and give both rows of the roll the id J7. Then run on
     "Please defer me to 3 May.", with the subject "Summons 345678908".
   - Right: already deferred, as it is when the zero is kept. NOTES.md says that a deferral counts
     for the id that its summons has now, and that numbers which differ only in zeros are one juror's.
   - Did: granted it. The same happens if it's the roll that loses the zero.
8. **A reply is lost without warning after a separator that isn't recognized.** Such files are rare.
   - Input: Ann's request and then Bo's, where his begins with `From MAILER-DAEMON` alone, or with
     `From bo@example.com 1/4/2027 9:00:00 AM`. Or two mailboxes joined by `cat`, of which the second
     has a byte order mark, or the first has no final line end.
   - Right: two replies, one listed as damaged, or exit code 2, which a mailbox with that mark gets
     by itself. Rule 7 says that no reply is lost.
   - Did: exited with 0 and "1 reply: 1 granted". Bo's is nowhere in the report.

### Known gaps that could hurt a juror, for the owner to decide

README.md or NOTES.md names or allows each of these. I saw each one happen.

- **A withdrawal is granted by its subject.** "Please cancel my request. I will attend on 1 March.",
  under "Re: Please defer summons 123456782 to 5 April", gets 5 April, even if the clerk has
  dismissed the first reply.
- **After a run that's cut short, its grants may never be shown.** If the report couldn't be printed,
  or the run was killed after saving, the next one only counts them as "granted before". The mails
  are ready to send, and nothing shows which were matched by sender.
- **The nearest week may be one that the juror ruled out.** "26 July at the latest" gets 16 August.
  "12 July. I'm away all of June" gets 28 June. So does "12 July or 3 May", though 3 May is open.
- **With `--by-sender`, two numbers that are on the roll can defer a third juror.** "I write for my
  parents, 1234-5678-2 and 2345-6789-9. Please defer to 5 April", from di@example.com, defers Di.
- **The court's own words can be granted** if they're quoted with no ">", under "---- On … wrote ---",
  "El … escribió:" or ">>> Jury Office … >>>". A sample "Preferred week: 5 April" there defers a
  juror who wrote "I will attend as summoned".
- **Corrections and regrets are granted:** "5 April, sorry, I mean 12 April" gets 5 April, and "I wish
  I could attend on 8 March, but I am away" gets 8 March.
- **A column named `JurorID` or `juror-id` is ignored,** though `Juror ID` is read. So a juror with
  two summonses is deferred twice, with no warning. So are they if the ids are `007` and `7`.
- **A move ignores a corrected roll.** After Ann's row is changed to 3 May and a new address, a move
  to 12 April is accepted, and confirmed to the old address.
- **With no address on the roll, a confirmation may miss the juror.** It goes to a web form's
  no-reply From in spite of Reply-To, or to another juror if a `grant` names their reply's code.
- **Two replies with no Message-ID can share a code,** if they differ only in the summons that they
  quote. Dismissing one then dismisses the other juror's too.
