#!/usr/bin/env python3
"""Copies 5,000 client folders, in over 110,000 steps, which has to take under a minute."""
import os
import time

from helpers import json_report, verdicts, write, write_inputs

CLIENTS = 5_000
YEARS = range(2010, 2025)

# Each folder's numbers run against the order of its names, and leave gaps for placeholders.
rows, contents = [], {}
for number in range(CLIENTS):
    client, tail = f"Client no {number}", f"~{CLIENTS - number}"
    rows.append(f"{client},{'CLIENT'[: 8 - len(tail)]}{tail}")
    for year in YEARS:
        contents[f"{client}/Report {year}.txt"] = f"{number} {year}\n"
        rows.append(f"{client}/Report {year}.txt,REPOR~{2034 - year}.TXT")
    contents[f"{client}/run.bat"] = "type REPOR~10.TXT\n"

for path, text in contents.items():
    write(f"tree/{path}", text)
write_inputs(rows)

started = time.monotonic()
report = json_report("--copy-to", "new", "tree", exit_code=3)
seconds = time.monotonic() - started
print(f"copied {CLIENTS} clients in {seconds:.1f} s")
assert seconds < 60

assert report["entries_copied"] == CLIENTS + len(contents)
assert report["aliases_given_back"] == len(rows) and report["aliases_lost"] == []
assert verdicts(report) == ["safe"] * CLIENTS

copied = {}
for client in os.listdir("new"):
    for name in os.listdir(f"new/{client}"):
        with open(f"new/{client}/{name}") as file:
            copied[f"{client}/{name}"] = file.read()
assert copied == contents
