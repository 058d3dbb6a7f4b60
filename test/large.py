#!/usr/bin/env python3
"""Runs the program on campaigns that are wide, deep, tangled, risky, shared, held or heavy."""
import datetime
import hashlib
import os
import subprocess
import time
from pathlib import Path


def wide():
    """Ten years of daily folders. Every file has the same size, so each has to be read."""
    reveals = []
    for day in range(3650):
        reveals.append(f"{datetime.date(2027, 1, 8) + datetime.timedelta(day)} private/{day}\n")
        for side in "public", "private":
            os.mkdir(f"{side}/{day}")
            for number in range(5):
                Path(f"{side}/{day}/{number}").write_text(f"{side:8}{day:8}{number:8}")
    Path("reveals.txt").write_text("".join(reveals))
    Path("public/7/copy").write_bytes(Path("private/3649/4").read_bytes())
    return "private/3649/4 is secret until 2037-01-04\n  copy: public/7/copy\n"


def deep():
    """A path that's longer than the kernel takes, with links and a copy at its end."""
    top, name = os.getcwd(), "dd"
    Path("private/answer").write_text("heron")
    os.chdir("public")
    for _ in range(1500):
        os.mkdir(name)
        os.chdir(name)
    os.symlink(f"{top}/private/answer", "link")
    os.symlink("../dd/copy", "relative")
    Path("copy").write_text("heron")
    os.chdir(top)
    bottom = "public" + f"/{name}" * 1500
    return (f"  copy: {bottom}/copy\n  same file: {bottom}/link (a link)\n\n"
            f"Other routes:\n  {bottom}/relative also leads to {bottom}/copy\n")


def tangled():
    """2^300 routes to one file."""
    for number in range(300):
        os.makedirs(f"shared/{number}")
        for name in "ab":
            os.symlink(f"../{number + 1}", f"shared/{number}/{name}")
    os.symlink("../private", "shared/300")
    os.symlink("../shared/0", "public/in")
    Path("private/answer").write_text("heron")
    return f"  same file: public/in{'/a' * 300}/answer (through the link public/in)\n"


def risky():
    """Ten years of days that are empty or forgotten, a link to each, and a deep line."""
    bottom = "private" + "/d" * 1500
    reveals = [f"2027-01-09 {bottom}/answer\n"]
    for day in range(3650):
        os.mkdir(f"private/{day}")
        Path(f"private/{day}.txt").touch()
        reveals.append(f"2027-01-09 private/{day}\n")
        os.symlink(f"../private/{day}", f"public/{day}")
        os.symlink(f"../private/{day}/art.png", f"public/{day}.png")
    for depth in range(1500):
        os.mkdir(bottom[:len("private/d") + 2 * depth])
    for path in f"{bottom}/answer", f"{bottom}/forgotten", "public/copy":
        Path(path).write_text("heron")
    Path("reveals.txt").write_text("".join(reveals))
    return f"EXPOSED on 2027-01-07: 1 early exposure, and {3 * 3650 + 1:,} places at risk\n"


def shared():
    """Ten years of days with one logo, and a placeholder each that's approved and linked to."""
    reveals, approvals = [], [f"{hashlib.sha256(b'logo').hexdigest()} logo\n"]
    Path("public/logo").write_text("logo")
    for day in range(3650):
        art = f"art {day}"
        os.mkdir(f"private/{day}")
        Path(f"private/{day}/logo").write_text("logo")
        Path(f"private/{day}/art").write_text(art)
        os.symlink(f"../private/{day}/art", f"public/{day}")
        reveals.append(f"2027-01-09 private/{day}\n")
        approvals.append(f"{hashlib.sha256(art.encode()).hexdigest()} {art}\n")
    Path("private/3649/art").write_text("heron")
    Path("reveals.txt").write_text("".join(reveals))
    Path("approved.txt").write_text("".join(approvals * 10))
    return ("  art 3648: 1 public file, 1 secret file\n\nEXPOSED on 2027-01-07: 1 early exposure, "
            "and 3,649 places at risk (3,650 public files approved)\n")


def held():
    """Ten years of winners that each have a line, and of days that each hold a loop."""
    reveals = []
    for day in range(3650):
        os.mkdir(f"private/{day}")
        Path(f"private/{day}.txt").touch()
        os.symlink(f"../private/{day}.txt", f"public/{day}.txt")
        os.symlink(f"../private/{day}/art", f"public/{day}")
        os.symlink(f"../../public/{day}", f"private/{day}/art")
        reveals.append(f"2027-01-09 private/{day}\n2027-02-01 private/{day}.txt\n")
    for path in "private/0/answer", "public/copy":
        Path(path).write_text("heron")
    Path("reveals.txt").write_text("".join(reveals))
    Path("approved.txt").write_text(f"{hashlib.sha256().hexdigest()} empty\n")
    return "1 early exposure, and 7,300 places at risk (3,650 public files approved)\n"


def heavy():
    """Sparse files of 1 GiB that differ only in the last byte."""
    for path, last in ("private/film", b"1"), ("public/copy", b"1"), ("public/other", b"2"):
        with open(path, "wb") as file:
            file.seek(1 << 30)
            file.write(last)
    return "  copy: public/copy\n\nEXPOSED on 2027-01-07: 1 early exposure\n"


top = os.getcwd()
for make in wide, deep, tangled, risky, shared, held, heavy:
    campaign = f"{top}/{make.__name__}"
    os.makedirs(f"{campaign}/public")
    os.chdir(campaign)
    os.mkdir("private")
    Path("reveals.txt").write_text("2027-01-09 private\n")
    expected = make()

    started = time.monotonic()
    run = subprocess.run([os.environ["PROGRAM"], ".", "--on", "2027-01-07"],
                         capture_output=True, text=True)
    print(f"{make.__name__}: {time.monotonic() - started:.2f} s")
    assert run.returncode == 1 and expected in run.stdout and "Not read" not in run.stdout, run

    os.chdir(top)
    subprocess.run(["rm", "-r", campaign], check=True)
