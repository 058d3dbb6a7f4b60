#!/usr/bin/env python3
"""Surveys a campaign on the real disk while its two releases are switched back and forth."""
import collections
import contextlib
import hashlib
import os
import subprocess
import threading
from pathlib import Path


def make_releases(name, has_copies):
    """Makes a new campaign with the releases r1 and r2, and goes into it."""
    os.mkdir(f"{TOP}/{name}")
    os.chdir(f"{TOP}/{name}")
    Path("reveals.txt").write_text("2027-01-09 private/9\n")
    for release, answer in ("r1", "otter"), ("r2", "pelican"):
        os.makedirs(f"{release}/private/9")
        os.mkdir(f"{release}/public")
        Path(f"{release}/private/9/answer").write_text(answer)
        Path(f"{release}/public/teaser").write_text(answer if has_copies else "soon")
    for folder in "public", "private":
        os.symlink(f"current/{folder}", folder)
    os.symlink("r1", "current")


@contextlib.contextmanager
def repeating(change):
    is_done = threading.Event()

    def repeat():
        while not is_done.is_set():
            change()

    thread = threading.Thread(target=repeat)
    thread.start()
    try:
        yield
        assert thread.is_alive()
    finally:
        is_done.set()
        thread.join()


def exit_codes(surveys):
    return collections.Counter(
        subprocess.run([os.environ["PROGRAM"], ".", "--on", "2027-01-07"],
                       capture_output=True, timeout=60).returncode for _ in range(surveys))


def switch_link():
    for release in "r2", "r1":
        os.symlink(release, "next")
        os.rename("next", "current")


def write_beside_the_way():
    for log in Path("log"), Path("r1/log"):
        log.touch()
        log.unlink()


TOP = os.getcwd()

make_releases("exposed", has_copies=True)
assert exit_codes(1) == {1: 1}
with repeating(switch_link):
    codes = exit_codes(2000)
assert set(codes) <= {1, 2, 3}, codes

# The files hold still, and each release's schedule and approvals leave one of them exposed.
make_releases("planned", has_copies=True)
for release, approved in ("r1", b"pelican"), ("r2", b"otter"):
    Path(f"{release}/reveals.txt").write_text(f"2027-01-09 {release}/private\n")
    Path(f"{release}/approved.txt").write_text(f"{hashlib.sha256(approved).hexdigest()} teaser\n")
for name in "public", "private", "reveals.txt":
    os.unlink(name)
for name in "reveals.txt", "approved.txt":
    os.symlink(f"current/{name}", name)
os.mkdir("public")
for answer in "otter", "pelican":
    Path(f"public/{answer}").write_text(answer)
assert exit_codes(1) == {1: 1}
with repeating(switch_link):
    codes = exit_codes(2000)
assert set(codes) <= {1, 2}, codes

make_releases("clear", has_copies=False)
assert exit_codes(1) == {0: 1}
with repeating(write_beside_the_way):
    codes = exit_codes(200)
assert codes == {0: 200}, codes
