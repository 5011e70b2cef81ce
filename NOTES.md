# Notes

## Open questions about the spec
- **What does a summons number look like?** The spec only says that it has a check digit. We take it to be digits, the last of which is a Luhn check digit, and we take its length from the roll.
- **Must the whole week be within six months, or only its Monday?** We take the stricter reading: its Friday is no later than the same day of the month six months on, or that month's last day if it's shorter.
- **What if a reply names no week?** It's listed for the clerk, since a guess would use up the juror's only deferral.
- **Which of a juror's replies counts?** The first in the mailbox that can be granted.
- **Must a reply come from the juror's own address?** No, the number is enough. But the confirmation goes to the address on the roll, so the juror hears of it.
- **May a second run grant more if the roll or the blackouts were corrected?** Yes, to jurors who have no deferral yet.

## Rules that must always hold
1. A summons number whose check digit fails is never matched.
2. No juror gets a second deferral, however many replies they send.
3. A granted week starts on a Monday, is within six months after the original service date, isn't blacked out, and hasn't begun yet.
4. A juror gets the week that they asked for if it's allowed, and otherwise the nearest one that is.
5. Running the tool again on the same mailbox grants nothing new.
6. Every deferral gets one confirmation, and no confirmation is written for a deferral that isn't on record, even if a run is cut short.
7. No reply is lost: each is granted, repeats what was granted, or is listed for the clerk.
