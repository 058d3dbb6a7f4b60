"""Makes random campaigns on the real disk, for the scripts beside it."""
import collections
import os
import random
from pathlib import Path

FOLDERS = ["public", "public/a", "public/a/b", "public/c", "private", "private/1", "private/2",
           "private/2/a", "shared"]
PRIVATE = ["private", "private/1", "private/2", "private/2/a"]
UNSAVED = ["private/1/new", "private/2/new", "private/2/a/new", "public/new", "shared/new"]
CONTENTS = ["", "otter", "heron", "heroN", "pelican"]
DATES = ["2027-01-07", "2027-01-08", "2027-01-09", "2027-01-10"]


def odd_path(rng, names):
    """Returns a path for the schedule that may wander, go through links or lead nowhere."""
    start = rng.choice(["", "", "./", "private/1/../../", f"{os.getcwd()}/"])
    name = rng.choice(PRIVATE + [name for name in names if name.startswith("private/")])
    return start + name + rng.choice(["", "", "", "/", "/.", "/a", "/gone"])


def make_campaign(rng):
    """Fills the current folder, and returns its reveals."""
    for folder in FOLDERS:
        os.makedirs(folder)
    files, links = [], []
    for number in range(rng.randrange(20)):
        folder = rng.choice(FOLDERS)
        path = f"{folder}/{rng.choice('abz')}{number}"
        choice = rng.random()
        if choice < 0.4 or not files:
            Path(path).write_text(rng.choice(CONTENTS + [f"art {number}"] * 5))
            files.append(path)
        elif choice < 0.5:
            os.link(rng.choice(files), path)
        else:
            target = rng.choice(FOLDERS + files + links + UNSAVED + [".", "..", "missing", path])
            start = rng.choice([os.getcwd(), os.path.relpath(".", folder)])
            ending = rng.choice(["", "", "", "/", "/a", "/../a"]) if target != "." else ""
            os.symlink(f"{start}/{target}{ending}", path)
            links.append(path)

    reveals = [(rng.choice(DATES), rng.choice(PRIVATE)) for _ in range(rng.randint(1, 4))]
    if rng.random() < 0.3:
        reveals.append((DATES[0], "private"))
    for _ in range(rng.randrange(3)):
        reveals.append((rng.choice(DATES[:2]), odd_path(rng, files + links)))
    Path("reveals.txt").write_text("".join(f"{date} {folder}\n" for date, folder in reveals))
    return reveals


def check_many(seeds, check):
    """Calls check(rng, reveals, on) in a new campaign for each seed, and counts its results."""
    cases = collections.Counter()
    top = os.getcwd()
    for seed in seeds:
        os.mkdir(f"{top}/{seed}")
        os.chdir(f"{top}/{seed}")
        rng = random.Random(seed)
        try:
            cases[check(rng, make_campaign(rng), rng.choice(DATES[:3]))] += 1
        except AssertionError:
            print(f"seed {seed} failed")
            raise
    return cases
