#!/usr/bin/env python3
"""Changes a real DEST while its copy is surveying, and starts several copies into one at once."""
import os
import subprocess

from helpers import command, write_inputs

TREES = ["a", "b", "c", "d"]


def start(destination, tree, *files):
    return subprocess.Popen(
        command("--copy-to", destination, tree, *files),
        stdout=subprocess.PIPE,
        stderr=subprocess.PIPE,
        text=True,
    )


def all_paths():
    return sorted(f"{folder}/{name}" for folder, folders, files in os.walk(".") for name in folders + files)


def expect_refused(destination, change, reason):
    """Makes the change once the survey has come to its last settings file, which is a pipe."""
    run = start(destination, "a", "pipe.ini")
    with open("pipe.ini", "w"):
        change()
        before = all_paths()
    assert (*run.communicate(), run.returncode) == ("", f"shortnames: {destination} {reason}\n", 2)
    assert all_paths() == before


write_inputs([])
for tree in TREES:
    os.makedirs(f"{tree}/{tree} folder")
os.mkfifo("pipe.ini")

os.mkdir("filled")
expect_refused("filled", lambda: start("filled", "b").communicate(), "isn't empty")
expect_refused("link", lambda: os.symlink("a/a folder", "link"), "is the tree, or is inside the tree")
os.makedirs("fresh/lost+found")
expect_refused(
    "fresh",
    lambda: os.mkdir("fresh/System Volume Information"),
    "doesn't hold the same system folders as when the survey began",
)

for number in range(20):
    destination = f"shared {number}"
    if number % 2:
        os.mkdir(destination)
    runs = [start(destination, tree) for tree in TREES]
    errors = [run.communicate()[1] for run in runs]
    codes = [run.returncode for run in runs]
    assert sorted(codes) == [0, 2, 2, 2], (codes, errors)
    assert os.listdir(destination) == [f"{TREES[codes.index(0)]} folder"]
