"""Makes random campaigns on the real disk, for the scripts beside it."""
import collections
import hashlib
import os
import random
from pathlib import Path

FOLDERS = ["public", "public/a", "public/a/b", "public/c", "private", "private/1", "private/2",
           "private/2/a", "shared"]
PRIVATE = ["private", "private/1", "private/2", "private/2/a"]
UNSAVED = ["private/1/new", "private/2/new", "private/2/a/new", "public/new", "shared/new"]
CONTENTS = ["", "otter", "heron", "heroN", "pelican"]
DATES = ["2027-01-07", "2027-01-08", "2027-01-09", "2027-01-10"]


def odd_path(rng, names):
    """Returns a path for the schedule that may wander, go through links or lead nowhere."""
    start = rng.choice(["", "", "./", "private/1/../../", f"{os.getcwd()}/"])
    name = rng.choice(PRIVATE + [name for name in names if name.startswith("private/")])
    return start + name + rng.choice(["", "", "", "/", "/.", "/a", "/gone"])


def make_campaign(rng):
    """Fills the current folder, and returns its reveals."""
    for folder in FOLDERS:
        os.makedirs(folder)
    files, links = [], []
    for number in range(rng.randrange(20)):
        folder = rng.choice(FOLDERS)
        path = f"{folder}/{rng.choice('abz')}{number}"
        choice = rng.random()
        if choice < 0.4 or not files:
            Path(path).write_text(rng.choice(CONTENTS + [f"art {number}"] * 5))
            files.append(path)
        elif choice < 0.5:
            os.link(rng.choice(files), path)
        else:
            target = rng.choice(FOLDERS + files + links + UNSAVED + [".", "..", "missing", path])
            start = rng.choice([os.getcwd(), os.path.relpath(".", folder)])
            ending = rng.choice(["", "", "", "/", "/a", "/../a"]) if target != "." else ""
            os.symlink(f"{start}/{target}{ending}", path)
            links.append(path)

    reveals = [(rng.choice(DATES), rng.choice(PRIVATE)) for _ in range(rng.randint(1, 4))]
    if rng.random() < 0.3:
        reveals.append((DATES[0], "private"))
    for _ in range(rng.randrange(3)):
        reveals.append((rng.choice(DATES[:2]), odd_path(rng, files + links)))
    write_schedule(reveals)
    return reveals


def write_schedule(reveals):
    Path("reveals.txt").write_text("".join(f"{date} {folder}\n" for date, folder in reveals))


def add_approvals(rng):
    """Approves most of the contents that a campaign may have, and adds links to its files."""
    lines = [(rng.choice([""] * 6 + DATES[:3]), contents)
             for contents in CONTENTS + [f"art {number}" for number in range(20)]
             for _ in range(rng.choice([0, 1, 1, 1, 2]))]
    rng.shuffle(lines)
    Path("approved.txt").write_text("".join(
        f"{date} {hashlib.sha256(contents.encode()).hexdigest()} note {number}\n"
        for number, (date, contents) in enumerate(lines)))

    files = [f"{folder}/{name}" for folder in FOLDERS for name in sorted(os.listdir(folder))
             if os.path.isfile(f"{folder}/{name}")]
    for number in range(rng.randrange(4) if files else 0):
        folder = rng.choice(FOLDERS)
        os.symlink(f"{os.path.relpath('.', folder)}/{rng.choice(files)}", f"{folder}/to{number}")
        files.append(f"{folder}/to{number}")


def add_placeholders(rng, reveals):
    """Adds empty files, and links that lead to them or nowhere. Gives some a line of their own."""
    names = [f"{rng.choice(FOLDERS)}/held{number}" for number in range(rng.randint(1, 5))]
    for name in names:
        if rng.random() < 0.35:
            Path(name).touch()
        else:
            ending = rng.choice([""] * 6 + ["/", "/a"])
            os.symlink(f"{os.path.relpath('.', os.path.dirname(name))}/{rng.choice(names)}{ending}",
                       name)
    for name in rng.sample(names, min(len(names), 2)):
        if rng.random() < 0.7:
            os.symlink(f"../{name}", f"public/to-{os.path.basename(name)}")

    files = list(filter(os.path.isfile, names))
    reveals += [(rng.choice(DATES), rng.choice(files)) for _ in range(rng.randrange(4)) if files]
    write_schedule(reveals)


def approved_on(on):
    """Returns the note of each digest that's approved in the current folder, in order."""
    if not os.path.exists("approved.txt"):
        return {}
    lines = [line.split(" ", 2) for line in Path("approved.txt").read_text().splitlines()]
    return {digest: note for date, digest, note in lines if date <= on
            and note == max((it for it in lines if it[1] == digest), key=lambda it: it[0])[2]}


def digest_of(path):
    """Returns None for anything but a file that can be read."""
    if os.path.isfile(path) and os.access(path, os.R_OK):
        return hashlib.sha256(Path(path).read_bytes()).hexdigest()


def check_many(seeds, check, has_approvals=False, has_placeholders=False):
    """Calls check(rng, reveals, on) in a new campaign for each seed, and counts its results."""
    cases = collections.Counter()
    top = os.getcwd()
    for seed in seeds:
        os.mkdir(f"{top}/{seed}")
        os.chdir(f"{top}/{seed}")
        rng = random.Random(seed)
        try:
            reveals = make_campaign(rng)
            if has_approvals:
                add_approvals(rng)
            if has_placeholders:
                add_placeholders(rng, reveals)
            cases[check(rng, reveals, rng.choice(DATES[:3]))] += 1
        except AssertionError:
            print(f"seed {seed} failed")
            raise
    return cases
