#!/usr/bin/env python3
"""Surveys 5,000 client folders with the same relative paths in each, which has to take seconds."""
import collections
import json
import os
import resource
import subprocess

CLIENTS = 5_000


def write(path, text=""):
    os.makedirs(os.path.dirname(path), exist_ok=True)
    with open(path, "w") as file:
        file.write(text)


rows = ["path,alias"]
for number in range(CLIENTS):
    client = f"c{number}"
    for path in ["Report main.txt", "Price Lists/Coffee 2020.txt", f"Price Lists/{client}.log"]:
        write(f"tree/{client}/{path}")
    rows += [
        f"{client}/Report main.txt,REPORT~1.TXT",
        f"{client}/Price Lists,PRICEL~1",
        f"{client}/Price Lists/Coffee 2020.txt,COFFEE~1.TXT",
    ]

    # The last path is this client's own, but it has to be tried from all the other folders too.
    paths = ["REPORT~1.TXT", "PRICEL~1\\COFFEE~1.TXT", f"PRICEL~1\\{client}.log"]
    write(f"tree/{client}/run.bat", "".join(f"type {path}\n" for path in paths))

# One client has a rival for the report's alias.
write("tree/c2500/Report draft.txt")
write("./aliases.csv", "\n".join(rows))
write("./rule.json", "{}")

arguments = ["--rule", "rule.json", "--table", "aliases.csv", "--root", "D:\\TRADE", "--json", "tree"]
run = subprocess.run([os.environ["PROGRAM"], *arguments], stdout=subprocess.PIPE)
seconds = resource.getrusage(resource.RUSAGE_CHILDREN).ru_utime
print(f"surveyed {CLIENTS} clients in {seconds:.1f} s of CPU time")
assert run.returncode == 1, run.returncode
assert seconds < 10

verdicts = collections.Counter(
    found["judgement"]["verdict"] for found in json.loads(run.stdout)["references"]
)
assert verdicts == {"wrong_file": 1, "not_judged": CLIENTS - 1, "safe": 2 * CLIENTS}, verdicts
