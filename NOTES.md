# Notes

## Rules that must always hold
An exception here is a known fault, which README.md gives among its limits.

1. A summons number whose check digit fails is never matched.
2. No juror gets a second deferral, however many replies they send, whatever the clerk decides, and however their summons is punctuated on record. The exceptions are a record that has lost rows, and a roll whose `juror_id` is misnamed or written two ways.
3. A week that's granted or moved to starts on a Monday, is within six months after the original service date, isn't blacked out, and hasn't begun yet. The exception is a file of blackouts whose lines end in a bare CR.
4. Unless the clerk decides otherwise, a juror who asks for a later week gets it if it's allowed, and otherwise the nearest one that is. If they gave an earliest day, they get the first allowed week from then on, and never one before it. A request for a week before the original one is never granted. The exceptions are the wordings that are misread, such as "a week from 12 July onwards", "the 12th may" and a ticked box, and the plain requests that are listed.
5. Running the tool again with the same files grants nothing new, and changes nothing.
6. Every grant and every move gets one confirmation, with a Message-ID of its own, and none is written for one that isn't on record. Once a run has finished, each juror's last confirmation gives the week on record. All of that holds after a move back, or a run that was cut short. The exception is an outbox that's linked to a record which doesn't exist yet, or the other way round.
7. No reply is lost: each is granted, repeats what was granted, is listed for the clerk, or was dismissed by the clerk. A listed reply doesn't use up the juror's deferral, and a dismissed one is never granted or listed. The exceptions are a reply after a separator that isn't recognized, and one that shares a dismissed reply's code.
8. A date with words before it in its clause that aren't part of asking is never granted.
9. A reply with two different unbroken numbers of a summons's length, outside its quotations, defers nobody.
10. The clerk's decisions hold whatever the replies say, and only a `move` changes a week on record. If any line of them is bad, nothing is saved or reported. The exception, here and for a dismissal, is a file of decisions whose lines end in a bare CR.
11. A reply is matched by its sender only with `--by-sender`, and never if the roll has that address for more than one summons, or if the reply has another juror's number.
12. A reply that has been granted never gets a second deferral by its sender.

## Other rules

### Weeks
- The whole week has to be within six months: its Friday is no later than the same day of the month six months on, or that month's last day if it's shorter.
- Of two allowed weeks that are equally near, the later is granted.
- Unless it's an earliest day, a weekday stands for its own week, and a Saturday or a Sunday for the week after. A date in the original week is never a request, and an earliest day before it is listed by its own week.
- "Until the week commencing 8 April" and "from w/c 8 April" count as "until the week of 8 April". In "the week starting from 8 April", that's the earliest day.
- If a granted week is blacked out later, the deferral stands, and each run warns of it until that week begins or is moved.

### Dates
- A reply is listed if it asks for a date that can be read two ways, such as 4/5/2027 or "7/14 June". The exception is a date of which one way is in the original week.
- A date with no year is taken to be from three calendar months before the service date to eight after. After a month's name, 1900 to 2099 is a year. Two digits there, as in "5 April 26", get the reply listed unless they agree with the year that's taken, or have no apostrophe and begin a time or another day.
- A blank line or a form's field ends a date, even after "Apr".
- "April 5 - 2028" keeps its year, since the dash isn't next to the month's name. A line break isn't a space beside a dash.
- "No" or "no." before a number is read as "number". Before a date, it's the word "no".

### Requests
- "5 April or 12 April" asks for the first. Two separate requests for different weeks are listed, even if one has other words before its date.
- A clause ends at a comma, a bracket, or a word such as "and", "but", "if" or "please". A dash, a colon or a single line break doesn't end one. Nor does the "if" of "not sure if" or "don't know if", the "please" of "could I please", a weekday's comma or an aside like "(summons 18)". A request may start afresh after a weekday's comma, unless there's a refusal before it.
- A blank line, or a line that begins like a form's field ("Preferred week: …"), starts a new sentence, unless the line before it ends in a colon. A line that begins with "I" is a field only after another field.
- A greeting's first words may be in any case. In its name, "Smith-Jones" and "U.S." are one word each, and "Im", "Id", "Ill" and "Ive" count as contractions of "I".
- A subject that ends in a colon runs on into a greeting. So "Dates I cannot do:" there still holds back a lone "Week of 5 April" under the greeting.
- A week that stands alone, such as "Week of 5 April", is a request. But after a refusal, another date or a list's number it may be a week away, so there it needs "please", "instead" or "summons" beside it.
- A name, any number but the juror's summons number, and any date outside the original week aren't part of asking.
- "Any day but", "every week but" and the like count as "any week but", which also covers the dates listed after the first, as in "any week but 8 March and 5 April".

### Messages
- Attachments aren't read, and nor is text that's struck out in HTML. The exceptions are text that a style strikes out, and text that the mail's plain part has too.
- A quotation is a blockquote, a line that begins with ">", or all that follows a header such as "From:", "De:", "Original message" or an unmarked "On … wrote:".
- Automatic replies, bounces, deleted messages and the office's own are known by their headers, or by a subject that begins like "Automatic reply" or "Out of office:". A message is damaged if its parts or its base64 are broken, or the mailbox ends in the middle of one of its lines.
- A mail server's "FOLDER INTERNAL DATA" message at the top of the mailbox isn't a reply, and isn't counted.

### Matching
- A summons number's length is taken from the roll.
- A row of the roll whose check digit fails is left out, with a warning. The exception is that its length still counts. Any other fault in the roll, the blackouts or the record stops the run before it grants anything, and so does a blackout of just a weekend.
- For rule 9, a hyphen that only joins numbers of a summons's length, as in "123456782-234567899", leaves each of them unbroken. The digits of a date are never a second number.
- For rule 11, a number's groups may have anything but a word between them, and may be a date's digits too. Part of a longer unbroken number doesn't count. Nor does a number without its leading zeros, or else a day, a house number or a ZIP code could pass for one such as 000062703.
- In a sender's address, only the letters A to Z count alike in either case. A From with several addresses matches nobody.

### Later runs
- A deferral counts both for the `juror_id` that the roll gave when it was granted, and for the one that its summons has on the roll now. Summons numbers that differ only in leading zeros count as one juror's.
- If the roll or the blackouts were corrected, a second run may grant more, to jurors who have no deferral yet.
- The reply that a deferral was granted for is only counted, even after a move, and the juror's others are listed. But it's listed too if it's no longer matched, as when it has two numbers. A clerk's grant is for no reply, so the one that its line named is listed once the line is removed.
- Under rule 12, the reply is listed as not matched only while its sender would get a deferral by it. If that juror has one by now, or the reply can't be granted to them, it's listed under their name.
- If the outbox is moved away between an interrupted run and the next, a confirmation may be written again, with the same week and Message-ID. So may one if it's moved away while two runs overlap, and then it may follow a later move's.

### Decisions
- `grant`, `move`, `dismiss` and a code's hex digits are in lower case, and a summons may have hyphens. Anything else can't be read.
- A line repeats an earlier line's summons even if that line is bad, or the two differ in hyphens or leading zeros. A bad line defers nobody, so it doesn't make a later grant to the same `juror_id` bad. A code may be on any number of lines.
- A grant needs the summons as the roll has it, with its leading zeros. A move takes the juror's name from the record too, so its summons needn't be on the roll.
