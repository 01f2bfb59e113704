#!/usr/bin/env python3
"""Copies a real tree with the oddities that Linux allows, and has the kernel say what was created."""
import ctypes
import os
import resource
import select
import stat
import struct
import subprocess

from helpers import command, write, write_inputs

EVENTS = {0x40: "move from", 0x80: "move to", 0x100: "create", 0x200: "delete"}
LATIN_1 = os.fsdecode(b"Report \xfc.txt")
libc = ctypes.CDLL(None)


def copy_watched(destination, **options):
    """Returns the finished run, and each change to the names at the top of its destination."""
    os.makedirs(destination, exist_ok=True)
    watcher = libc.inotify_init1(os.O_NONBLOCK)
    assert libc.inotify_add_watch(watcher, destination.encode(), sum(EVENTS)) >= 0
    run = subprocess.run(command("--copy-to", destination, "tree"), capture_output=True, text=True, **options)

    records, changes = os.read(watcher, 1 << 16), []
    while records:
        _, mask, _, size = struct.unpack_from("iIII", records)
        name, records = records[16 : 16 + size].rstrip(b"\0"), records[16 + size :]
        changes.append(f"{EVENTS[mask & sum(EVENTS)]} {os.fsdecode(name)}")
    return run, changes


def describe(top):
    """Returns the mode, time and contents of everything below the top."""
    found = {}
    for folder, folders, files in os.walk(top):
        for path in (f"{folder}/{name}" for name in folders + files):
            details, contents = os.lstat(path), None
            if stat.S_ISREG(details.st_mode):
                with open(path, "rb") as file:
                    contents = file.read()
            found[os.path.relpath(path, top)] = (details.st_mode, details.st_mtime_ns, contents)
    return found


write_inputs(
    ["Report link.txt,REPORT~1.TXT", "Report folder.txt,REPORT~2.TXT", "Report large.txt,REPORT~4.TXT"]
)
os.makedirs("tree/Report folder.txt/empty")
write("tree/Report folder.txt/run", b"#!/bin/sh\n")
write("tree/Report large.txt", os.urandom(5_000_001))
write(f"tree/{LATIN_1}")
write("tree/short")
os.symlink("short", "tree/Report link.txt")
os.mkfifo("tree/pipe")
modes = {"Report folder.txt/run": 0o4751, "Report folder.txt": 0o2770, "short": 0o400}
for at, (path, mode) in enumerate(modes.items()):
    os.chmod(f"tree/{path}", mode)
    os.utime(f"tree/{path}", ns=(0, at * 10**18 - 123))
before = describe("tree")

filled = [
    "create short",
    "create REPORT~1.TXT",
    "create Report folder.txt",
    "create REPORT~3.TXT",
    "create Report large.txt",
]
cleared = ["delete REPORT~1.TXT", "delete REPORT~3.TXT"]

run, changes = copy_watched("new")
assert run.returncode == 3, run
assert changes == [*filled, f"create {LATIN_1}", *cleared], changes
assert "\nNOT COPIED\n  Report link.txt\n  pipe\n" in run.stdout, run.stdout
assert describe("new") == {
    path: details for path, details in before.items() if path not in ("Report link.txt", "pipe")
}

# The system's folders aren't changed, or even opened.
system_folders = ["$RECYCLE.BIN", "System Volume Information", "lost+found"]
for name in system_folders:
    os.makedirs(f"fresh/{name}/inner")
    write(f"fresh/{name}/desktop.ini", b"old=REPORT~4.TXT")
fresh = describe("fresh")
watcher, any_event = libc.inotify_init1(os.O_NONBLOCK), 0xFFF
for name in system_folders:
    assert libc.inotify_add_watch(watcher, f"fresh/{name}".encode(), any_event) >= 0

first_report = run.stdout
run, changes = copy_watched("fresh")
assert select.select([watcher], [], [], 0)[0] == []
assert run.returncode == 3, run
assert changes == [*filled, f"create {LATIN_1}", *cleared], changes
assert run.stdout == first_report + "\nALREADY THERE\n" + "".join(f"  {name}\n" for name in system_folders)
assert describe("fresh") == {**describe("new"), **fresh}

# The large file doesn't fit under this limit.
run, changes = copy_watched(
    "small", preexec_fn=lambda: resource.setrlimit(resource.RLIMIT_FSIZE, (1 << 20, 1 << 20))
)
assert (run.returncode, run.stdout) == (2, ""), run
assert run.stderr.startswith("shortnames: the copy is incomplete: small/Report large.txt: "), run
assert changes == filled + cleared, changes

assert describe("tree") == before
