#!/usr/bin/env python3
"""Copies 5,000 client folders, in over 110,000 steps, which has to take under a minute."""
import json
import os
import subprocess
import time

CLIENTS = 5_000
YEARS = range(2010, 2025)

# Each folder's numbers run against the order of its names, and leave gaps for placeholders.
rows, contents = ["path,alias"], {}
for number in range(CLIENTS):
    client, tail = f"Client no {number}", f"~{CLIENTS - number}"
    rows.append(f"{client},{'CLIENT'[: 8 - len(tail)]}{tail}")
    for year in YEARS:
        contents[f"{client}/Report {year}.txt"] = f"{number} {year}\n"
        rows.append(f"{client}/Report {year}.txt,REPOR~{2034 - year}.TXT")
    contents[f"{client}/run.bat"] = "type REPOR~10.TXT\n"
    os.makedirs(f"tree/{client}")

for path, text in contents.items():
    with open(f"tree/{path}", "w") as file:
        file.write(text)
with open("aliases.csv", "w") as file:
    file.write("\n".join(rows))
with open("rule.json", "w") as file:
    file.write("{}")

started = time.monotonic()
arguments = ["--rule", "rule.json", "--table", "aliases.csv", "--json", "--copy-to", "new", "tree"]
run = subprocess.run([os.environ["PROGRAM"], *arguments], stdout=subprocess.PIPE)
seconds = time.monotonic() - started
print(f"copied {CLIENTS} clients in {seconds:.1f} s")
assert run.returncode == 3, run.returncode
assert seconds < 60

report = json.loads(run.stdout)
assert report["entries_copied"] == CLIENTS + len(contents)
assert report["aliases_given_back"] == len(rows) - 1 and report["aliases_lost"] == []
assert [found["judgement"]["verdict"] for found in report["references"]] == ["safe"] * CLIENTS

copied = {}
for client in os.listdir("new"):
    for name in os.listdir(f"new/{client}"):
        with open(f"new/{client}/{name}") as file:
            copied[f"{client}/{name}"] = file.read()
assert copied == contents
