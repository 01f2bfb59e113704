"""The setup and the command line that the scripts share. Each script runs in an empty folder."""
import json
import os
import subprocess

ROOT = ["--root", "D:\\TRADE"]


def write(path, contents=""):
    """Writes text or bytes, and makes any folders that are missing."""
    os.makedirs(os.path.dirname(path) or ".", exist_ok=True)
    with open(path, "wb" if isinstance(contents, bytes) else "w") as file:
        file.write(contents)


def write_inputs(rows):
    """Writes the default rule, and a table of these rows."""
    write("rule.json", "{}")
    write("aliases.csv", "".join(f"{row}\n" for row in ["path,alias", *rows]))


def command(*arguments):
    """Returns the command line that runs the built program with those inputs."""
    return [os.environ["PROGRAM"], "--rule", "rule.json", "--table", "aliases.csv", *arguments]


def json_report(*arguments, exit_code):
    run = subprocess.run(command("--json", *arguments), stdout=subprocess.PIPE)
    assert run.returncode == exit_code, run.returncode
    return json.loads(run.stdout)


def verdicts(report):
    return [reference["judgement"]["verdict"] for reference in report["references"]]
