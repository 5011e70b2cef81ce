# Reviews

## 7 January 2027, at 8f4ae59

**Tried,** on the built program: about 130 wordings, 38 forms of From, quotations, HTML, automatic
mail and mbox separators; odd names and ids through the record; a record cut at every byte; links;
the outbox as the mailbox; a roll that changes between runs; grants, moves and moves back; and six
runs at once. 18,000 random requests got the weeks that a separate model gave them. 50,000 replies
take 1 s, and no long reply was slow. Nothing panicked.

The cases below use example/roll.csv, example/blackouts.txt and `--today 2027-01-07`. Unless one says
otherwise, the reply is from ann@example.com, with the subject "Summons 123456782". Ann is summoned
for 1 March.

### Bugs, worst first

1. **With `--by-sender`, a reply that was already granted defers a second person.**
   - Input: add `456789015,Al Lee,ann@example.com,2027-03-08` to the roll. Run on "Please defer me to
     5 April.", which defers Ann by her number. Take Ann's row off the roll, and run again with the
     same mailbox and record.
   - Right: nothing new. The record has this very reply, and the number in it, as Ann's. SPEC.md says
     that the same mailbox grants nothing new, and Al never asked. NOTES.md lets a corrected roll
     grant more, and README.md warns of a request on someone else's behalf, but this one is Ann's own.
   - Did: deferred Al to 5 April, and mailed him "This is the week that you asked for". Two rows of
     the record have the same `reply`. Likewise, with next year's roll (just Ann, as 456789015, for
     2028-03-06, and `--today 2028-01-07`), the old reply deferred her new summons to 3 April 2028.
2. **"24/7" is granted as 24 July.**
   - Input: "Thanks, I will be there on 1 March.", a blank line, and the signature "Ann Lee",
     "Lee Plumbing Ltd.", "Available 24/7". Or "I will attend as summoned. I am available 24/7."
   - Right: listed, since she asks for no week.
   - Did: deferred her to 16 August "(asked for 2027-07-26)". Under a plain request for 5 April, the
     same signature gets it listed as asking for two weeks.
3. **The verb "may" is granted as the month.**
   - Input: "Could I move to April? The 12th may be best for me."
   - Right: 12 April, or listed, as it is with "would" for "may".
   - Did: granted the week of 10 May.
4. **A day that the juror needs to keep free is granted.**
   - Input: "I will attend on 1 March, but I need to be free on 10 March." Or "I can serve on 1 March.
     Would I have to attend on 10 March?"
   - Right: listed. She accepts her date, and README.md says that a date counts only if the English
     around it asks for it. None of its limits names this.
   - Did: deferred her to the week of 8 March, the one that she can't do.
5. **A date that's struck out is granted.**
   - Input: the HTML `Please defer me to <span style="text-decoration:line-through">5 April</span>
     12 April.` Or a multipart/alternative mail with `<s>5 April</s> 12 April` in its HTML, and
     "5 April 12 April" in its plain part.
   - Right: 12 April, or listed. NOTES.md says that text that's struck out in HTML isn't read.
   - Did: granted 5 April.
6. **A date that can be read two ways is ignored if one way is in the original week.**
   - Input: "Please defer me until 3/5/2027. I could serve 5 April."
   - Right: listed, as NOTES.md says of such a date, and as it is for "to 4/5/2027" beside 12 April.
   - Did: granted 5 April, though her earliest day may be 3 May.
7. **Blackouts are lost without warning if the file's lines end in a bare CR.** Such files are rare.
   - Input: the blackouts `# 2027\r2027-04-05\r`, and "Please defer me to 5 April."
   - Right: 12 April, or exit code 2, which such a file gets if it has no comment. SPEC.md rules out
     a blackout week.
   - Did: granted 5 April. A file of decisions like that is ignored in the same way.
8. **`--out` may be a link to a `--grants` that doesn't exist yet,** or the other way round.
   - Input: `ln -s g o`, and then a first run with `--grants g --out o`.
   - Right: exit code 2 before anything is granted, as README.md says under "What's checked at run
     time".
   - Did: recorded the grants, wrote no mail, and exited with 3, saying "the file isn't an mbox" and
     to run it again.

### Known gaps that could hurt a juror, for the owner to decide

README.md or NOTES.md names or allows each of these. I saw each one happen.

- **With `--by-sender`, a ZIP code changes who is deferred.** "I write for my husband. Please move it
  to 5 April.", with the subject "Re: Your jury summons" and above a quoted "Your summons number is
  234567899", defers Bo. With "62704-1234" in the signature, it defers Ann.
- **With `--by-sender`, an out-of-office notice needs no number to be granted.** With no automatic
  header, "I will be available from 15 March" under the subject "Out of Office" gets 15 March. The
  subjects "Out of Office AutoReply: …" and "[EXTERNAL] Automatic reply: …" aren't recognized either.
- **An earliest day in other words is called early.** "Please defer me to 12 July at the earliest",
  "I am available 12 July onwards" and "I'm not free until 5 July. Please defer me to 5 July" all get
  28 June. "The earliest I can serve is Thursday 8 April" gets 5 April.
- **Refusals and days away are granted:** "I am not, however, available on 5 April", "Available on
  5 April? No.", "I'd like the week of 5 April excluded", "Deferral request: 8 March - 19 March", and
  "Hi, Out Of Town:" above "Week of 5 April".
- **A mistyped number in groups defers someone else:** "My number is 1234-5678-3 and my wife's is
  234567899. Please defer me to 5 April", with no number in the subject, defers 234567899.
- **A street number is read into a date.** "Please defer me to 5 April" above "2028 Elm Street" gets
  23 August.
- **A record that has lost whole rows isn't noticed once the outbox is moved away.** Those jurors can
  then be deferred again, to another week.
