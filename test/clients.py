#!/usr/bin/env python3
"""Surveys 5,000 client folders with the same relative paths in each, which has to take seconds."""
import collections
import resource

from helpers import ROOT, json_report, verdicts, write, write_inputs

CLIENTS = 5_000

rows = []
for number in range(CLIENTS):
    client = f"c{number}"
    for path in ["Report main.txt", "Price Lists/Coffee 2020.txt", f"Price Lists/{client}.log"]:
        write(f"tree/{client}/{path}")
    rows += [
        f"{client}/Report main.txt,REPORT~1.TXT",
        f"{client}/Price Lists,PRICEL~1",
        f"{client}/Price Lists/Coffee 2020.txt,COFFEE~1.TXT",
    ]

    # The last path is this client's own, but it has to be tried from all the other folders too.
    paths = ["REPORT~1.TXT", "PRICEL~1\\COFFEE~1.TXT", f"PRICEL~1\\{client}.log"]
    write(f"tree/{client}/run.bat", "".join(f"type {path}\n" for path in paths))

# One client has a rival for the report's alias.
write("tree/c2500/Report draft.txt")
write_inputs(rows)

survey = json_report(*ROOT, "tree", exit_code=1)
seconds = resource.getrusage(resource.RUSAGE_CHILDREN).ru_utime
print(f"surveyed {CLIENTS} clients in {seconds:.1f} s of CPU time")
assert seconds < 10

counts = collections.Counter(verdicts(survey))
assert counts == {"wrong_file": 1, "not_judged": CLIENTS - 1, "safe": 2 * CLIENTS}, counts
