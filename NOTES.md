# Notes

## Rules that must always hold
1. A summons number whose check digit fails is never matched.
2. No juror gets a second deferral, however many replies they send, whatever the clerk decides, and however their summons is punctuated on record.
3. A week that's granted or moved to starts on a Monday, is within six months after the original service date, isn't blacked out, and hasn't begun yet.
4. Unless the clerk decides otherwise, a juror who asks for a later week gets it if it's allowed, and otherwise the nearest one that is. If they gave an earliest day, they get the first allowed week from then on, and never one before it. A request for a week before the original one is never granted.
5. Running the tool again with the same files grants nothing new, and changes nothing.
6. Every grant and every move gets one confirmation, with a Message-ID of its own, and none is written for one that isn't on record. Once a run has finished, each juror's last confirmation gives the week on record. All of that holds after a move back, or a run that was cut short.
7. No reply is lost: each is granted, repeats what was granted, is listed for the clerk, or was dismissed by the clerk. A listed reply doesn't use up the juror's deferral, and a dismissed one is never granted or listed.
8. A date with words before it in its clause that aren't part of asking is never granted.
9. A reply with two different unbroken numbers of a summons's length, outside its quotations, defers nobody.
10. The clerk's decisions hold whatever the replies say, and only a `move` changes a week on record.
11. If any line of the decisions is bad, nothing is saved or reported.
12. A reply is matched by its sender only with `--by-sender`, and never if the roll has that address for more than one summons, or if the reply has another juror's number.
13. A reply that has been granted never gets a second deferral by its sender.

## Other rules
- A summons number is digits, the last of which is a Luhn check digit. Its length is taken from the roll.
- The whole week has to be within six months: its Friday is no later than the same day of the month six months on, or that month's last day if it's shorter.
- A reply that names no week is listed for the clerk, and so is a date that can be read two ways, such as 4/5/2027 or "7/14 June".
- Of a juror's replies, the first in the mailbox that can be granted counts.
- A reply needn't come from the juror's own address, since the number is enough. The confirmation goes to the address on the roll.
- If the roll or the blackouts were corrected, a second run may grant more, to jurors who have no deferral yet.
- Of two allowed weeks that are equally near, the later is granted.
- Unless it's an earliest day, a weekday stands for its own week, and a Saturday or a Sunday for the week after. A date in the original week is never a request, and an earliest day before it is listed by its own week.
- "Until the week commencing 8 April" and "from w/c 8 April" count as "until the week of 8 April". In "the week starting from 8 April", that's the earliest day.
- A date with no year is taken to be from three calendar months before the service date to eight after. After a month's name, 1900 to 2099 is a year. Two digits there, as in "5 April 26", send the reply to the clerk unless they agree with the year that's taken, or have no apostrophe and begin a time or another day.
- A blank line or a form's field ends a date, even after "Apr".
- A colon or a spaced dash next to a month's name parts it from a year too, so "5 April - 2028" has none, though "April 5 - 2028" does. A line break isn't a space beside a dash.
- "5 April or 12 April" asks for the first. Two separate requests for different weeks are listed for the clerk.
- A clause ends at a comma, a bracket, or a word such as "and", "but", "if" or "please". A dash, a colon or a single line break doesn't end one, and nor does the "if" of "not sure if" or "don't know if".
- A blank line, or a line that begins like a form's field ("Preferred week: …"), starts a new sentence, unless the line before it ends in a colon. A line that begins with "I" is a field only after another field.
- A greeting's first words may be in any case. In its name, "Smith-Jones" and "U.S." are one word each, and "Im", "Id", "Ill" and "Ive" count as contractions of "I".
- A subject that ends in a colon runs on into a greeting. So "Dates I cannot do:" there still holds back a lone "Week of 5 April" under the greeting.
- A week that stands alone, such as "Week of 5 April", is a request. But after a refusal, another date or a list's number it may be a week away, so there it needs "please", "instead" or "summons" beside it.
- "No" or "no." before a number is read as "number". Before a date, it's the word "no".
- A name, any number but the juror's summons number, and any date outside the original week aren't part of asking.
- "Any day but", "every week but" and the like count as "any week but", which also covers the dates listed after the first, as in "any week but 8 March and 5 April".
- A request with other words before its date still counts as a second week.
- The number and the week are read from the subject and the juror's own words. Quoted mail is searched only for the number, and only if those have none of the right length, or for rule 12. Attachments aren't read, and nor is text that's struck out in HTML.
- A quotation is a blockquote, a line that begins with ">", or all that follows a header such as "From:", "De:", "Original message" or an unmarked "On … wrote:".
- Two numbers that are on the roll match nobody, however they're typed.
- For rule 12, a number's groups may have anything but a word between them, and may be a date's digits too. Part of a longer unbroken number doesn't count. Nor does a number without its leading zeros, or a day, a house number or a ZIP code could pass for one such as 000062703.
- A reply that was granted before is listed as not matched only while its sender would get a deferral by it. If that juror has one by now, or the reply can't be granted to them, it's listed under their name.
- Only the letters A to Z count alike in either case, as the roll's addresses have no others. A From with several addresses matches nobody.
- A hyphen that only joins numbers of a summons's length, as in "123456782-234567899", leaves each of them unbroken. For rule 9, the digits of a date are never a second number.
- A reply that isn't matched is listed in every run until it's dismissed, even if a deferral is on record for it, as when it has two numbers or `--by-sender` is now left out. That deferral stands.
- Automatic replies, bounces, damaged messages, those marked as deleted and those from the office's own address are listed, and never granted. They're known by their headers, or by a subject that begins like "Automatic reply" or "Out of office:".
- A message is damaged if its parts or its base64 are broken, or the mailbox ends in the middle of one of its lines.
- A mail server's "FOLDER INTERNAL DATA" message at the top of the mailbox isn't a reply, and isn't counted.
- Any further reply from a juror who has a deferral is listed, in every run until it's dismissed. The one that it was granted for is only counted, even after a move. A clerk's grant is for no reply, so the one that its line named is listed once the line is removed.
- If the roll has no address for a juror, the confirmation goes to the reply's sender.
- A row of the roll whose check digit fails is left out, with a warning. Any other fault in the roll, the blackouts or the record stops the run before it grants anything.
- A deferral counts both for the `juror_id` that the roll gave when it was granted, and for the one that its summons has on the roll now. Summons numbers that differ only in leading zeros count as one juror's.
- The record and the outbox have to be two ordinary files, and neither may be an input. A pipe or a device is refused.
- A run stops if the outbox confirms a summons that isn't in the record. So to undo a deferral, remove its row, its mails, and the juror's reply or the clerk's line.
- If the outbox is moved away between an interrupted run and the next, a confirmation may be written again, with the same week and Message-ID. So may one if it's moved away while two runs overlap, and then it may follow a later move's.
- If a granted week is blacked out later, the deferral stands, and each run warns of it until that week begins or is moved.
- In the decisions, `grant`, `move`, `dismiss` and a code's hex digits are in lower case, and a summons may have hyphens. Anything else can't be read.
- A line repeats an earlier line's summons even if that line is bad, or the two differ in hyphens or leading zeros. A bad line defers nobody, so it doesn't make a later grant to the same `juror_id` bad. A code may be on any number of lines.
- A grant needs the summons as the roll has it, with its leading zeros. A move takes the name, the address and the original date from the record, so its summons needn't be on the roll.
