#!/usr/bin/env python3
"""Watches the built program's system calls, to see that it only reads, and only in the campaign."""
import os
import re
import shutil
import subprocess
import sys
from pathlib import Path

from campaigns import FOLDERS, check_many

TOP = os.getcwd()
READING_CALLS = {"openat", "openat2", "newfstatat", "statx", "readlinkat"}

# Stet's runtime looks these up, to learn its limits and the names of its open files.
RUNTIME = re.compile(r"/proc/(self|\d+|meminfo|sys/vm)(/|$)|/sys/(fs/cgroup|kernel/mm)/")

# It also looks at its standard output, and opens that again to write the report.
OUTPUT = re.compile(r'^newfstatat\(\d+<pipe:|^openat\(.*"/proc/self/fd/1"')


def traced(arguments):
    """Returns a run of the program, and each system call of its threads that names a file."""
    shutil.rmtree(f"{TOP}/trace", ignore_errors=True)
    os.mkdir(f"{TOP}/trace")
    strace = ["strace", "-ff", "-qq", "-y", "-e", "trace=%file", "-o", f"{TOP}/trace/thread"]
    run = subprocess.run([*strace, os.environ["PROGRAM"], *arguments],
                         capture_output=True, text=True, timeout=60)
    lines = [line for log in Path(TOP, "trace").iterdir() for line in log.read_text().splitlines()]

    # These start the program, or are cut off as it exits.
    harmless = (f'execve("{os.environ["PROGRAM"]}"', "getcwd(", "???(")
    return run, [line for line in lines if not (line.startswith(harmless) or OUTPUT.search(line))]


def touched(call):
    """Returns the path that a call touches. It has to be a read that no link can lead astray."""
    parts = re.fullmatch(r'(\w+)\(\w+<([^>]*)>, "([^"]*)"(.*)', call)
    assert parts and parts[1] in READING_CALLS, call
    name, folder, path, rest = parts.groups()
    assert not re.search("O_WRONLY|O_RDWR|O_CREAT|O_TRUNC|O_TMPFILE", rest), call

    path = path.removeprefix("./")
    whole = os.path.normpath(os.path.join(folder, path))
    if not RUNTIME.match(whole):
        is_one_name = "/" not in path and (name == "readlinkat" or "NOFOLLOW" in rest)
        has_no_name = path in ("", ".")
        assert has_no_name or is_one_name or "RESOLVE_NO_SYMLINKS" in rest, call
    return whole


def snapshot(*tops):
    """Any change to a file or a folder changes its ctime."""
    paths = [os.path.join(folder, name) for top in tops
             for folder, folders, files in os.walk(top) for name in ["", *folders, *files]]
    return {path: os.lstat(path).st_ctime_ns for path in paths}


def check(rng, reveals, on):
    """Adds ways out of the current folder, and watches a survey of it."""
    for number in range(3):
        folder = rng.choice(FOLDERS)
        start = rng.choice([TOP, os.path.relpath(TOP, folder)])
        target = rng.choice(["", "outside", "outside/copy", "outside/missing", "outside/back/public",
                             f"outside/../{Path.cwd().name}/private", f"{Path.cwd().name}-old"])
        os.symlink(f"{start}/{target}", f"{folder}/out{number}")
    os.mkdir(f"{os.getcwd()}-old")
    os.mkfifo("public/pipe")
    Path("public/teaser").write_text("otter")
    Path(TOP, "outside/back").unlink(missing_ok=True)
    os.symlink(os.getcwd(), f"{TOP}/outside/back")
    with open("reveals.txt", "a") as schedule:
        schedule.write(f"2027-01-10 {rng.choice(['../outside', f'{TOP}/outside', 'private'])}\n")

    public = rng.choice(["public"] * 3 + [".", "../outside"])
    before = snapshot(".", f"{TOP}/outside")
    run, calls = traced([".", "--on", on, "--public", public])
    assert run.returncode in (1, 3), run  # The pipe, or the public folder, is never read.
    assert snapshot(".", f"{TOP}/outside") == before, run

    has_read_a_file = False
    for call in calls:
        path = touched(call)
        assert Path(path).is_relative_to(os.getcwd()) or RUNTIME.match(path), call
        if call.startswith("open") and "O_PATH" not in call and not RUNTIME.match(path):
            assert not path.endswith("/pipe"), call
            has_read_a_file |= os.path.isfile(path) and not path.endswith(".txt")
    return has_read_a_file, "outside the campaign" in run.stdout


if not shutil.which("strace") or subprocess.run(["strace", "-o", os.devnull, "true"]).returncode:
    Path(os.environ["SKIP_FILE"]).write_text("strace is missing, or may not trace here")
    sys.exit()

os.mkdir("outside")
Path("outside/copy").write_text("heron")
cases = check_many(range(100), check)
assert cases[True, True] >= 10, cases

cases = check_many(range(100, 150), check, has_approvals=True)
assert cases[True, True] >= 10, cases
