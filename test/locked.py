#!/usr/bin/env python3
"""Compares the built program with a model, on random campaigns that have locked folders and files.

The kernel does the refusing. Root would be let through, so this script gives up its capabilities,
and then modes bind it and the program as they bind an ordinary user.
"""
import collections
import ctypes
import errno
import os
import re
import stat
import subprocess
from pathlib import Path

from campaigns import FOLDERS, approved_on, check_many, digest_of, write_schedule
from reports import survey

# What a path leads to. `key` is the same for all paths that lead to one thing.
Found = collections.namedtuple("Found", "kind key real", defaults=[None])


def give_up_capabilities():
    libc = ctypes.CDLL(None)
    no_new_privileges, version = 38, 0x20080522
    assert libc.prctl(no_new_privileges, *map(ctypes.c_ulong, (1, 0, 0, 0))) == 0
    assert libc.capset((ctypes.c_uint32 * 2)(version, 0), (ctypes.c_uint32 * 6)()) == 0

    os.mkdir("probe", 0)
    assert subprocess.run(["ls", "probe"], capture_output=True).returncode != 0, "modes don't bind"
    os.rmdir("probe")


def real_path(at, path, depth=0, met=None, after=()):
    """Follows a path from a folder. Raises PermissionError for a lock, or for leaving the campaign.

    It differs from the kernel where NOTES.md says so: `..` needs no permission, and a link is read
    only in a folder that can be listed. `met` gets each name on the way, and whether it's last.
    """
    if depth > 40:
        raise OSError(errno.ELOOP, "too many links", path)
    at = "/" if path.startswith("/") else at
    names = path.split("/")
    for number, name in enumerate(names):
        if not os.path.isdir(at):
            raise OSError(errno.ENOTDIR, "not a folder", at)
        at = os.path.normpath(os.path.join(at, name))
        if not (Path(at).is_relative_to(os.getcwd()) or Path.cwd().is_relative_to(at)):
            raise PermissionError(at)
        mode = os.lstat(at).st_mode
        rest = [*names[number + 1:], *after]
        ends = set(rest) <= {"", "."} if stat.S_ISDIR(mode) or stat.S_ISLNK(mode) else not rest
        if met is not None and Path(at).is_relative_to(os.getcwd()):
            met.add((at, ends))
        if stat.S_ISLNK(mode):
            os.listdir(os.path.dirname(at))
            at = real_path(os.path.dirname(at), os.readlink(at), depth + 1, met, rest)
    return at


def look(folder, name, met=None):
    """Returns what a name leads to, or None if it leads nowhere."""
    unread = Found("unread", (folder, name))
    try:
        real = real_path(folder, name, met=met)
    except PermissionError:
        return unread
    except OSError:
        return None
    if not Path(real).is_relative_to(os.getcwd()):
        return unread
    if os.path.isfile(real):
        return Found("file", os.stat(real).st_ino, real)
    if not os.path.isdir(real):
        return unread
    return Found("folder" if os.access(real, os.R_OK | os.X_OK) else "unread", real, real)


def walk(path, found, above=()):
    """Yields every path that repeats no folder, with what it leads to."""
    if found and found.key not in above:
        yield path, found
        if found.kind == "folder":
            for name in os.listdir(found.real):
                yield from walk(os.path.join(path, name), look(found.real, name), (*above, found.key))


def best_paths(starts):
    """Returns the best path to each thing that the starts lead to. An earlier start is better."""
    best = {}
    for start in starts:
        found = look(os.getcwd(), start)
        if found is None or found.real is None:
            found = Found("unread", (start,))
        paths = sorted(walk(start, found), key=lambda it: (it[0].count("/"), it[0].split("/")))
        for path, each in paths:
            best.setdefault(each.key, (path, each))
    return best


def undated(reveals):
    """Returns the paths in the private folder that have no date, and what couldn't be checked."""
    lines = set()
    for _, path in reveals:
        look(os.getcwd(), path, lines)

    at_risk, unread, checked, queue = [], {}, set(), [(os.getcwd(), "private", "private")]
    for folder, name, path in queue:
        met = set()
        found = look(folder, name, met)
        names = [at for at, ends in met if ends]
        if any(Path(at).is_relative_to(top) for at in names for top, ends in lines if ends):
            continue
        is_passed = path == "private" or any((at, False) in lines and at != os.getcwd()
                                             for at in names)
        if found and found.kind == "unread" and (is_passed or failure(folder, name, errno.EACCES)):
            unread.setdefault(found.key, path)
        elif not (found and found.kind == "folder" and is_passed):
            at_risk.append(path)
        elif found.key not in checked:
            checked.add(found.key)
            queue += [(found.real, each, f"{path}/{each}")
                      for each in sorted(os.listdir(found.real))]
    return at_risk, unread


def failure(folder, name, code):
    """Returns the path at which following a name fails with an error code, if it does."""
    try:
        real_path(folder, name)
    except OSError as error:
        return error.filename if error.errno == code else None


def named_by(path):
    """Returns where a path's last name really is, if the path leads to a file."""
    found = look(os.getcwd(), path)
    if found and found.kind == "file":
        folder, name = os.path.split(path)
        return os.path.join(real_path(os.getcwd(), folder), name)


def leads(public, private, approved, named):
    """Yields each public path that leads into a secret folder or to one of the named files, and to
    nothing that's withheld."""
    def is_approved(found):
        return found.kind == "file" and digest_of(found.real) in approved

    names = [(os.getcwd(), "public", "public")] + [
        (found.real, name, f"{path}/{name}") for path, found in public.values()
        if found.kind == "folder" and found.key not in private for name in os.listdir(found.real)]
    for folder, name, path in names:
        met = set()
        found, missing = look(folder, name, met), failure(folder, name, errno.ENOENT)
        key = os.path.dirname(missing) if missing else found and found.key
        if found and is_approved(found):
            if any(os.path.dirname(at) in private or at in named
                   for at, ends in met if ends or os.path.islink(at)):
                yield path
        elif failure(folder, name, errno.ELOOP) or failure(folder, name, errno.ENOTDIR):
            way = [at for at, _ in met if not stat.S_ISDIR(os.lstat(at).st_mode)]
            if any(os.path.dirname(at) in private
                   or at in named and failure(folder, name, errno.ENOTDIR) for at in way):
                yield path
        elif key in private and all(each.kind == "folder" or is_approved(each)
                                    for _, each in walk(path, found)):
            yield path


def outlets(public, private):
    """Yields the secret path of each broken link whose first missing name would be public."""
    def missing_names(reached):
        return {os.path.join(path, name): failure(found.real, name, errno.ENOENT)
                for path, found in reached.values() if found.kind == "folder"
                for name in os.listdir(found.real)}

    awaited = set(missing_names(public).values())
    for path, missing in missing_names(private).items():
        if missing and (os.path.dirname(missing) in public or missing in awaited):
            yield path


def model(reveals, on):
    """Returns the pairs of a secret and its exposure, the paths not read and those at risk."""
    public = best_paths(["public"])
    latest_first = sorted(reveals, key=lambda reveal: reveal[0], reverse=True)
    private = best_paths([folder for date, folder in latest_first if on < date])
    shown = {key: path for key, (path, _) in (private | public).items()}
    gaps = {key for key, (_, found) in (private | public).items() if found.kind == "unread"}

    exposures, approved = [], approved_on(on)
    for path, file in public.values():
        for secret_path, secret in private.values():
            if not file.kind == secret.kind == "file":
                continue
            is_match = file.key == secret.key
            if not is_match and os.path.getsize(file.real) == os.path.getsize(secret.real):
                locked = {each.key for each in (file, secret) if not os.access(each.real, os.R_OK)}
                gaps |= locked
                is_match = not locked and digest_of(file.real) == digest_of(secret.real)
            if is_match and digest_of(file.real) not in approved:
                exposures.append((secret_path, path))

    at_risk, unchecked = undated(reveals)
    not_read = unchecked | {key: shown[key] for key in gaps}
    named = {named_by(path) for date, path in reveals if on < date}
    at_risk += [*leads(public, private, approved, named), *outlets(public, private)]
    return sorted(exposures), sorted(set(not_read.values())), sorted(at_risk)


def check(rng, reveals, on):
    """Locks parts of the current folder, surveys it, and returns what kind of case it was."""
    if rng.random() < 0.1:
        os.mkfifo(f"{rng.choice(FOLDERS)}/pipe")
    write_schedule(reveals * rng.randint(1, 2))  # A line that's repeated changes nothing.
    unlocked = survey(on)

    files = [path for folder in FOLDERS for path in sorted(Path(folder).iterdir())
             if path.is_file() and not path.is_symlink()]
    for file in rng.sample(files, min(len(files), rng.randrange(4))):
        file.chmod(0o200)
    locked_folders = sorted(rng.sample(FOLDERS, rng.randrange(3)))
    for folder in reversed(locked_folders):
        os.chmod(folder, rng.choice([0o000, 0o100, 0o400]))
    try:
        exposures, gaps, risks = model(reveals, on)
        report = survey(on)
    finally:
        for folder in locked_folders:
            os.chmod(folder, 0o700)

    reported = [(each.secret, each.path) for each in report.exposures]
    assert sorted(reported) == exposures, (exposures, report)
    assert sorted(path for path, _ in report.not_read) == gaps, (gaps, report)
    counted = re.search(r"(\d+) places? not read", report.last_line)
    assert (int(counted[1]) if counted else 0) == len(gaps), report
    assert sorted(path for path, _ in report.at_risk) == risks, (risks, report)
    reasons = "it has no reveal date", "it leads into", "it leads to"
    assert all(why.startswith(reasons) for _, why in report.at_risk), report
    assert report.code == (1 if exposures else 3 if gaps or risks else 0), report

    # Whatever the model says, no lock can make a campaign clear, or make one exposed, unless it
    # keeps a file from being approved.
    is_unapproved = approved_on(on) and any(not os.access(path, os.R_OK) for _, path in exposures)
    assert report.code in (unlocked.code, 1 if is_unapproved else 3), (unlocked, report)
    return unlocked.code, report.code


give_up_capabilities()
cases = check_many(range(1000), check)
assert min(cases[0, 0], cases[0, 3], cases[1, 1], cases[1, 3]) >= 10, cases

cases = check_many(range(1000, 2000), check, has_approvals=True)
assert min(cases[0, 0], cases[0, 3], cases[1, 1], cases[1, 3], cases[3, 1]) >= 10, cases

check_many(range(2000, 2300), check, has_approvals=True, has_placeholders=True)
