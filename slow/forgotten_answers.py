#!/usr/bin/env python3
"""Plants a bug wherever the page reads the call, and checks that some test fails.

Each bug forgets the answer to one question. No proof would notice, since the rules would still be
right about the call that they were given. The bugs go into a copy of the last commit, one at a time.

    python3 slow/forgotten_answers.py [QUESTION ...]

The default question is drive, and each one takes about an hour and a half.

A bug that's MISSED needs a test, unless that answer makes no difference there. With this fleet and
these callers, the drive makes none to `outcome` or `must_pass_on`, and nor do the riders to the
latter. Only the trouble and the vehicle make any to `plan`. Only the vehicle, the ground and the
wheels make any to what's arranged, or to a dead end's "If they can't find out".
"""
import re
import subprocess
import sys
import tempfile
from pathlib import Path

READS_THE_CALL = re.compile(r"desk\.current|@current")


def failing_tests(project, *only):
    run = subprocess.run(["stet", "test", *only], cwd=project, capture_output=True, text=True)
    output = run.stdout + run.stderr
    titles = sorted(set(re.findall(r'failed: "([^"]*)"', output)))
    if run.returncode != 0 and not titles:
        sys.exit(f"The tests didn't run:\n{output}")
    return titles


def count_missed(project, file, question):
    source = file.read_text()
    missed = 0
    for place in READS_THE_CALL.finditer(source):
        before, after = source[: place.end()], source[place.end() :]
        file.write_text(f"{before}.without(:{question}){after}")
        # One file catches most of them, and is quicker to run than all.
        titles = failing_tests(project, "site/src/agreement.tests") or failing_tests(project)
        line = len(before.splitlines())
        print(f"{file.name}:{line} forgets {question}: {'; '.join(titles) or 'MISSED'}", flush=True)
        missed += not titles
    file.write_text(source)
    return missed


def main():
    with tempfile.TemporaryDirectory() as folder:
        project = Path(folder)
        subprocess.run(["git", "clone", "-q", Path(__file__).resolve().parents[1], project], check=True)
        if failing_tests(project):
            sys.exit("The tests fail before any bug is planted.")
        files = sorted(project.glob("site/src/**/*.stet"))
        questions = sys.argv[1:] or ["drive"]
        missed = sum(count_missed(project, file, question) for question in questions for file in files)
    print(f"{missed} missed.")


main()
