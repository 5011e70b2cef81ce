#!/usr/bin/env python3
"""Runs the built program on a reply with a video attached, which is larger than the mbox library's
own limit of 256 MiB. Neither that reply nor the next may be lost."""
import os
import subprocess

with open("roll.csv", "w") as file:
    file.write("summons,name,email,service_date\n")
    file.write("123456782,Ann,ann@example.com,2027-03-01\n234567899,Bo,bo@example.com,2027-03-01\n")
open("blackouts.txt", "w").close()
with open("replies.mbox", "w") as file:
    file.write("From -\nContent-Type: multipart/mixed; boundary=b\n\n")
    file.write("--b\n\nDefer 123456782 to 5 April\n")
    file.write("--b\nContent-Type: video/mp4\nContent-Transfer-Encoding: base64\n\n")
    for _ in range(257):
        file.write(("A" * 63 + "\n") * (1 << 14))
    file.write("--b--\n\nFrom -\n\nDefer 234567899 to 3 May\n")

command = "replies.mbox --roll roll.csv --blackouts blackouts.txt --grants grants.csv"
command += " --out outbox.mbox --from jury@court.example --today 2027-01-07"
done = subprocess.run([os.environ["PROGRAM"], *command.split()], capture_output=True, check=True)
os.remove("replies.mbox")
assert done.stdout.decode().splitlines()[-1].startswith("2 replies: 2 granted,")
