#!/usr/bin/env python3
"""Runs the built program on a mailbox far larger than a court's, and holds its grants and mails
against a plain model of the spec. Python's own libraries write the replies and read the mails."""
import calendar
import collections
import csv
import email.message
import email.utils
import mailbox
import os
import random
import re
import subprocess
from datetime import date, timedelta

JURORS = 2000
TODAY = date(2027, 3, 10)
TERMS = [(date(2027, 3, 26), date(2027, 4, 5)), (date(2027, 7, 3), date(2027, 8, 29))]
rng = random.Random(1)


def passes_luhn(number):
    doubled = "".join(str(int(digit) * (1 + at % 2)) for at, digit in enumerate(reversed(number)))
    return sum(map(int, doubled)) % 10 == 0


def allowed_mondays(service):
    year, month = divmod(service.year * 12 + service.month + 5, 12)
    limit = date(year, month + 1, min(service.day, calendar.monthrange(year, month + 1)[1]))
    for later in range(1, 200):
        week = [service + timedelta(later + day) for day in range(5)]
        is_blacked_out = any(first <= day <= last for day in week for first, last in TERMS)
        if week[0].weekday() == 0 and week[0] > TODAY and week[4] <= limit and not is_blacked_out:
            yield week[0]


def reply(number, wording, wanted):
    written = wanted.strftime(rng.choice(["%Y-%m-%d", "%d %B %Y", "%A, %b %d, %Y"]))
    message = email.message.EmailMessage()
    message["From"] = "Zoë <home@example.com>"
    message["Subject"] = f"Summons {number[:4]}-{number[4:]}"
    message.set_content(
        f"Désolée, I'm away on 2 June. {wording} the week of {written}.",
        subtype=rng.choice(["plain", "html"]),
        cte=rng.choice(["base64", "quoted-printable", "8bit"]),
    )
    return b"From home@example.com Mon Jan  4 09:00:00 2027\n" + bytes(message) + b"\n"


def run(options=""):
    command = "replies.mbox --roll roll.csv --blackouts blackouts.txt --grants grants.csv"
    command += f" --out outbox.mbox --from jury@court.example --today {TODAY} {options}"
    done = subprocess.run([os.environ["PROGRAM"], *command.split()], capture_output=True, check=True)
    return done.stdout.decode()


numbers = [str(n) for n in range(100_000_000, 100_000_000 + 10 * JURORS) if passes_luhn(str(n))]
roll = {number: date(2026, 8, 1) + timedelta(rng.randrange(600)) for number in numbers}
with open("roll.csv", "w") as file:
    file.write("summons,name,email,service_date\n")
    file.writelines(f"{n},Juror {n},{n}@example.com,{service}\n" for n, service in roll.items())
with open("blackouts.txt", "w") as file:
    file.writelines(f"{first} to {last}\n" for first, last in TERMS)

expected = {}
with open("replies.mbox", "wb") as file:
    for number in rng.choices(numbers, k=2 * JURORS):
        service = roll[number]
        wanted = service + timedelta(7 * rng.randrange(-8, 36) - service.weekday())
        is_asking = rng.random() < 0.9
        is_earliest = is_asking and rng.random() < 0.3
        wording = "Please defer me to" if is_asking else "I doubt I could serve"
        if is_earliest:
            wording = "I'm available from"
        # A service date at a weekend belongs to the week after it.
        is_later = wanted > service + timedelta(2 if service.weekday() > 4 else 0)
        if rng.random() < 0.1:
            number = number[:-1] + str((int(number[-1]) + rng.randrange(1, 10)) % 10)
        elif is_asking and is_later and number not in expected:
            if weeks := [w for w in allowed_mondays(service) if w >= wanted or not is_earliest]:
                expected[number] = str(min(reversed(weeks), key=lambda week: abs(week - wanted)))
        file.write(reply(number, wording, wanted))

    # Sentences of several megabytes, which would show any step that takes quadratic time.
    file.write(f"From -\n\n{numbers[0]} ".encode() + b"the 5 April to 18 " * 200_000 + b"\n")
    file.write(f"From -\n\n{numbers[0]} ".encode() + b"I doubt I'd like 5 April " * 200_000 + b"\n")

report = run()
assert f"\n{2 * JURORS + 2:,} replies: {len(expected):,} granted," in report
with open("grants.csv", newline="") as file:
    granted = [(row["summons"], row["granted_week"]) for row in csv.DictReader(file)]
assert granted == list(expected.items())

assert " 0 granted," in run().splitlines()[-1]
mails = list(mailbox.mbox("outbox.mbox"))
assert len({mail["Message-ID"] for mail in mails}) == len(mails) == len(granted)
for mail, (number, week) in zip(mails, granted):
    assert email.utils.parseaddr(mail["To"]) == (f"Juror {number}", f"{number}@example.com")
    monday = date.fromisoformat(week)
    assert f"starts on Monday {monday.day} {monday:%B %Y}" in mail.get_payload(decode=True).decode()

# The clerk gives a week to every juror who can have one, and dismisses every listed reply. Then
# the deferrals that were moved are moved back.
open("decisions.txt", "w").close()
codes = re.findall(r"^  Reply \d+ \[(\w{16})\]", run("--decisions decisions.txt"), re.MULTILINE)
chosen = {n: str(rng.choice(weeks)) for n in numbers if (weeks := list(allowed_mondays(roll[n])))}
told = {number: [week] for number, week in granted}
for orders in [chosen, expected, expected]:
    with open("decisions.txt", "w") as file:
        file.writelines(f"{'move' if n in told else 'grant'} {n} {w}\n" for n, w in orders.items())
        file.writelines(f"dismiss {code}\n" for code in codes)
    changed = [n for n, week in orders.items() if told.get(n, [])[-1:] != [week]]
    for number in changed:
        told.setdefault(number, []).append(orders[number])
    report = run("--decisions decisions.txt")
    assert re.findall(r"^  Line \d+: (\d+)", report, re.MULTILINE) == changed
    assert report.endswith(f" 0 not matched, 0 matched but not granted, {len(codes):,} dismissed\n")

with open("grants.csv", newline="") as file:
    granted = [(row["summons"], row["granted_week"]) for row in csv.DictReader(file)]
assert granted == [(number, weeks[-1]) for number, weeks in told.items()]
mails = list(mailbox.mbox("outbox.mbox"))
assert len({mail["Message-ID"] for mail in mails}) == len(mails)
for mail in mails:
    monday = date.fromisoformat(told[email.utils.parseaddr(mail["To"])[1].split("@")[0]].pop(0))
    assert f"starts on Monday {monday.day} {monday:%B %Y}" in mail.get_payload(decode=True).decode()
assert not any(told.values())

# A new roll gives some jurors one address between them. Each writes from their address, and the
# replies are sorted once with their numbers, and once by sender with an old number or none.
homes = {number: f"home{rng.randrange(2 * JURORS)}@example.com" for number in numbers}
sharing = collections.Counter(homes.values())
with open("roll.csv", "w") as file:
    file.write("summons,name,email,service_date\n")
    file.writelines(f"{n},Juror {n},{homes[n]},{service}\n" for n, service in roll.items())


def sort_afresh(subject_for, options=""):
    os.remove("grants.csv")
    os.remove("outbox.mbox")
    with open("replies.mbox", "w") as file:
        for number, service in roll.items():
            file.write(f"From -\nFrom: {homes[number].title()}\nSubject: {subject_for(number)}\n\n")
            file.write(f"Please defer me to {service + timedelta(60)}.\n\n")
    report = run(options)
    with open("grants.csv", newline="") as file:
        rows = [dict(row, reply="") for row in csv.DictReader(file)]
    mails = [(mail["To"], mail["Subject"], mail.get_payload()) for mail in mailbox.mbox("outbox.mbox")]
    assert len(rows) == len(mails)
    return report, list(zip(rows, mails))


_, by_number = sort_afresh(lambda number: f"Summons {number}")
report, by_sender = sort_afresh(lambda _: rng.choice(["Jury duty", "390000008"]), "--by-sender")
assert by_sender and by_sender == [it for it in by_number if sharing[it[0]["email"]] == 1]
assert report.count(" (matched by sender)\n") == list(sharing.values()).count(1)

# The search for another juror's number takes linear time, and finds it after a million others.
sender = next(number for number in numbers[1:] if sharing[homes[number]] == 1)
with open("replies.mbox", "w") as file:
    for last in ["", " ".join(numbers[0])]:
        file.write(f"From -\nFrom: {homes[sender]}\n\nHello\n> {'7 - ' * 1_000_000}{last}\n\n")
assert run("--by-sender").endswith(" 1 not matched, 1 matched but not granted\n")
