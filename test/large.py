#!/usr/bin/env python3
"""Surveys a large real tree, and follows each proposed order on an independent model of the disk.

An argument, if there is one, multiplies the tree's size.
"""
import os
import random
import sys
import time

from helpers import ROOT, json_report, verdicts, write, write_inputs

SCALE = int(sys.argv[1]) if len(sys.argv) > 1 else 1
INVOICES, CLIENTS = 20_000 * SCALE, 1_000 * SCALE


class Folder:
    """Gives out 8.3 aliases, to names made of letters, digits, spaces, tildes and one dot."""

    def __init__(self):
        self.taken, self.last_number = set(), {}

    def create(self, name):
        assert name.upper() not in self.taken, name
        self.taken.add(name.upper())
        if " " not in name:
            return None
        stem, dot, extension = name.upper().replace(" ", "").partition(".")
        key = (stem[:6], extension)
        while True:
            self.last_number[key] = self.last_number.get(key, 0) + 1
            tail = f"~{self.last_number[key]}"
            alias = stem[: 8 - len(tail)] + tail + dot + extension
            if alias not in self.taken:
                self.taken.add(alias)
                return alias


def fill(folder, names):
    """Creates the names in a random order, deletes a tenth, and returns the rest's aliases."""
    random.shuffle(names)
    disk = Folder()
    aliases = {name: disk.create(name) for name in names}
    recorded[folder] = {name: alias for name, alias in aliases.items() if random.random() > 0.1}
    os.makedirs(f"tree/{folder}")
    return recorded[folder].items()


random.seed(1)
recorded, settings = {}, []
invoices = [f"{word} {n}.pdf" for n in range(INVOICES // 2) for word in ("Invoice", "Invoiz")]
for name, alias in fill("invoices", invoices):
    write(f"tree/invoices/{name}")
    settings.append(f"D:\\TRADE\\invoices\\{alias}")

# Each client's file has a name of its own, so every rival folder has to be ruled out.
for number, (name, alias) in enumerate(fill("clients", [f"Client no {n}" for n in range(CLIENTS)])):
    file_name = f"{number:06} ledger.dbf"
    recorded[f"clients/{name}"] = {file_name: f"{number:06}~1.DBF"}
    write(f"tree/clients/{name}/{file_name}")
    settings.append(f"%CLIENTS%\\{alias}\\{number:06}~1.DBF")

write("tree/app.ini", "".join(f"path={path}\n" for path in settings))
write_inputs(
    f"{folder}/{name},{alias}" for folder, aliases in recorded.items() for name, alias in aliases.items()
)

started = time.monotonic()
survey = json_report(*ROOT, "tree", exit_code=1)
print(f"surveyed {len(settings)} references in {time.monotonic() - started:.1f} s")

ranked = verdicts(survey)
assert len(ranked) == len(settings)
assert set(ranked) == {"wrong_file", "failure"}
assert ranked == sorted(ranked, key=["wrong_file", "failure"].index)

assert {folder["path"] for folder in survey["folders"]} == {"invoices", "clients"}
for folder in survey["folders"]:
    disk, given = Folder(), {}
    for step in folder["proposal"]["order"]:
        if "placeholder" in step:
            disk.create(step["placeholder"])
        else:
            given[step["create"][0]] = disk.create(step["create"][0])
    assert given == recorded[folder["path"]], folder["path"]
