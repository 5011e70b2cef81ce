Granted:
  Reply 1 from ann@example.com, "Summons 1234-5678-2"
    123456782 Ann Lee: week of 2027-04-05, confirmation to ann@example.com
  Reply 2 from bo@example.com, "Re: Your jury summons"
    234567899 Bo Núñez: week of 2027-06-28 (asked for 2027-07-12), confirmation to bo@example.com

Not matched:
  Reply 3 from cy@example.net, "Jury duty"
    the check digit of 012345675 is wrong

Matched, but not granted:
  Reply 4 from di@example.com, "Summons 345678908"
    345678908 Di Shah: it doesn't clearly ask for a new week
  Reply 5 from ann@example.com, "Re: Summons 1234-5678-2"
    123456782 Ann Lee: already deferred to the week of 2027-04-05

5 replies: 2 granted, 0 granted before, 1 not matched, 2 matched but not granted
