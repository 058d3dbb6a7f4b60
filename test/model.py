#!/usr/bin/env python3
"""Compares the built program with a slow model, on random campaigns on the real disk.

The model tries every path that repeats no folder, and lets the kernel follow the links.
"""
import collections
import contextlib
import os
import shutil
from pathlib import Path

from campaigns import approved_on, check_many, digest_of
from reports import survey
from risks import (blocked_by_names, blocked_in_folders, dead_ends, is_outside, leads, named_files,
                   names_in, outlets, secret_folders, undated)


# Counts the lines from each rule that adds none for a path that has one.
seen = collections.Counter()


def identity(path):
    return os.stat(path).st_ino


def paths_from(path, above=()):
    """Yields every path to a file, and to anything that's outside the campaign."""
    if is_outside(path) or os.path.isfile(path):
        yield path
    elif os.path.isdir(path) and identity(path) not in above:
        for name in os.listdir(path):
            yield from paths_from(os.path.join(path, name), (*above, identity(path)))


def entries_on(path):
    """Returns each name on a path after the first, with the folder that holds it."""
    names = path.split("/")
    return {(identity("/".join(names[:at])), names[at]) for at in range(1, len(names))}


def place_to_cut(path):
    """Returns the first link on a path, or else the whole path. Either is in the public folder."""
    names = path.split("/")
    beginnings = ("/".join(names[:end]) for end in range(1, len(names) + 1))
    return next(filter(os.path.islink, beginnings), path)


def remove(path):
    if os.path.islink(path) or os.path.isfile(path):
        os.unlink(path)
    else:
        shutil.rmtree(path)


def is_new_file_public():
    return any(not is_outside(path) and Path(path).read_text() == "unseen"
               for path in paths_from("public"))


def replacing_exposes(path):
    """Whether the public can get to a new file that takes the place of this name. If the name is
    a file, the new one is also tried in a folder that takes its place."""
    is_file = os.path.isfile(path)
    os.rename(path, "../aside")
    Path(path).write_text("unseen")
    is_exposed = is_new_file_public()
    os.unlink(path)
    if is_file:
        os.mkdir(path)
        Path(path, "a").write_text("unseen")
        is_exposed |= is_new_file_public()
        shutil.rmtree(path)
    os.rename("../aside", path)
    return is_exposed


def saving_exposes(folders):
    """Whether the public can get to a new file that's saved in these folders, by any name that
    links use. Saving to a broken link makes the file where that link leads."""
    paths = [f"{folder}/{name}" for folder in folders for name in ["a", "new", "missing"]]
    new_files = []
    for path in paths + names_in(folders):
        if not (os.path.exists(path) or is_outside(path)):
            with contextlib.suppress(OSError):
                Path(path).write_text("unseen")
                new_files.append(os.path.realpath(path))
    is_exposed = is_new_file_public()
    for path in new_files:
        os.unlink(path)
    return is_exposed


def count(number, noun):
    return f"{number} {noun}{'' if number == 1 else 's'}"


class Model:
    """What a survey of the current folder should find."""

    def __init__(self, reveals, on):
        public = sorted(paths_from("public"), key=lambda path: (path.count("/"), path.split("/")))
        self.private = [(date, path) for date, folder in sorted(reveals) if on < date
                        for path in paths_from(folder)]
        self.exposures, self.routes, self.spared = matches(public, self.private, approved_on(on))

        self.no_date, unchecked = undated(reveals)
        self.at_risk = at_risk(reveals, on, self.no_date)
        has_left = any(map(is_outside, public + [path for _, path in self.private]))
        has_missing = any(on < date and not os.path.exists(path) for date, path in reveals)
        self.has_gaps = bool(has_left or has_missing or unchecked)
        self.code = 1 if self.exposures else 3 if self.has_gaps or self.at_risk else 0


def matches(public, private, approved):
    """Returns the exposures, every route to one, and for each approval that spared a file, its note
    and the files on each side. The public paths have the shortest first."""
    latest = {identity(path): (date, Path(path).read_bytes())
              for date, path in private if not is_outside(path)}
    exposures, shortest, routes, spared = set(), {}, [], collections.defaultdict(set)
    for path in public:
        if is_outside(path):
            continue
        shortest.setdefault(identity(path), path)
        for secret, (date, contents) in latest.items():
            if Path(path).read_bytes() != contents:
                continue
            if digest_of(path) in approved:
                spared[digest_of(path)].add((identity(path), secret))
            else:
                how = "same file" if identity(path) in latest else "copy"
                exposures.add((secret, date, how, shortest[identity(path)]))
                routes.append(path)
    return exposures, routes, [(note, *map(set, zip(*spared[digest])))
                               for digest, note in approved.items() if digest in spared]


def at_risk(reveals, on, no_date):
    """Returns each path at risk with its reason, in the order of the report's lines."""
    into = "it leads into a folder that's secret until"
    to = "it leads to a file that's secret until"
    first = ([(path, "it has no reveal date") for path in no_date]
             + [(path, f"{into} {date}") for path, date in leads(reveals, on)]
             + [(path, "it leads to a name that would be public") for path in outlets(reveals, on)])
    rest = {}
    for rule, words in [(dead_ends, into), (named_files, to),
                        (blocked_in_folders, into), (blocked_by_names, to)]:
        for path, date in rule(reveals, on):
            if path not in dict(first) and path not in rest:
                rest[path] = f"{words} {date}"
                seen[rule.__name__] += 1
    return sorted(first + list(rest.items()), key=": ".join)


def check_findings(model, report):
    reported = [(identity(each.secret), each.until, each.how, each.path)
                for each in report.exposures]
    assert sorted(reported) == sorted(model.exposures), (model.exposures, report)

    # Each secret is named by a path from a folder that has the date that it's given.
    assert all((until, secret) in model.private for secret, until in report.secrets), report

    assert report.at_risk == model.at_risk, (model.at_risk, report)
    assert bool(report.not_read) == model.has_gaps, report
    assert report.code == model.code, report


def check_approvals(model, report):
    assert report.approved == [
        (note, f"{count(len(files), 'public file')}, {count(len(secrets), 'secret file')}")
        for note, files, secrets in model.spared], (model.spared, report)
    total = count(sum(len(files) for _, files, _ in model.spared), "public file")
    ending = report.last_line.partition(" (")[2]
    assert ending == (f"{total} approved)" if model.spared else ""), report


def check_other_routes(model, report):
    # Every route to an exposure is made of entries that the report shows.
    others = report.other_routes
    assert all(a != b and os.path.samefile(a, b) for a, b in others), report
    shown = set().union(*map(entries_on, paths_to_close(report)))
    assert all(entries_on(route) <= shown for route in model.routes), report
    assert model.exposures or not others, report

    # Each other route is listed once, and goes on to an exposure without returning to the start.
    exposed = set(map(identity, model.routes))
    assert len(set(others)) == len(others), report
    for other, _ in others:
        onward = paths_from(other, above=(identity("public"),))
        assert any(not is_outside(path) and identity(path) in exposed for path in onward), report


def check_clear(reveals, on, report):
    """Whatever the model says, each file that's stored in a clear campaign's private folder is one
    that some line leads to, and it's safe to save another in any secret folder, or in place of one
    that a line names, or to turn any of those files into a folder."""
    assert not saving_exposes(secret_folders(reveals, on)), report
    assert not any(map(replacing_exposes, names_in(secret_folders(reveals, on)))), report
    assert not any(replacing_exposes(path) for date, path in reveals
                   if on < date and os.path.isfile(path)), report
    scheduled = {identity(path) for _, folder in reveals for path in paths_from(folder)
                 if not is_outside(path)}
    stored = [f"{folder}/{name}" for folder, _, names in os.walk("private") for name in names]
    assert all(os.path.islink(path) or identity(path) in scheduled for path in stored), report


def check_survey(reveals, on, shown_early):
    """Surveys the current folder, and returns the model and the report once they agree."""
    model, report = Model(reveals, on), survey(on, shown_early)
    assert report.shown_early == shown_early, report
    check_findings(model, report)
    check_approvals(model, report)
    check_other_routes(model, report)
    if report.code == 0:
        check_clear(reveals, on, report)
    return model, report


def paths_to_close(report):
    return [each.path for each in report.exposures] + [other for other, _ in report.other_routes]


def kind_of(model, report):
    if report.other_routes:
        return "other routes"
    if report.code == 0 and model.spared:
        return "approved"
    if any("would be public" in why for _, why in report.at_risk):
        return "outlets"
    if model.at_risk:
        return "leads" if len(model.at_risk) > len(model.no_date) else "no date"
    return report.code


def check(reveals, on, shown_early=None):
    """Surveys the current folder, mends what's exposed, and returns what kind of case it was."""
    model, report = check_survey(reveals, on, shown_early)

    # Removing what the report names closes every route, in one round.
    if report.exposures:
        for path in sorted(set(map(place_to_cut, paths_to_close(report))), reverse=True):
            remove(path)
        _, mended = check_survey(reveals, on, shown_early)
        assert not mended.exposures, (report, mended)
    return kind_of(model, report)


def check_early(rng, reveals, on):
    """Shows one folder early. The model takes that folder's date to have come."""
    shown = rng.choice(reveals)[1].rstrip("/")
    return check([(on if path.rstrip("/") == shown else date, path) for date, path in reveals],
                 on, shown)


cases = check_many(range(600), lambda _, reveals, on: check(reveals, on))
kinds = 0, 1, 3, "other routes", "outlets", "leads", "no date"
assert min(cases[kind] for kind in kinds) >= 10, cases

cases = check_many(range(600, 1600), lambda _, reveals, on: check(reveals, on), has_approvals=True)
assert min(cases[kind] for kind in (*kinds, "approved")) >= 10, cases

cases = check_many(range(1600, 2200), check_early, has_approvals=True, has_placeholders=True)
assert min(cases[kind] for kind in (0, 1, 3, "leads", "no date")) >= 10, cases
assert len(seen) == 4 and min(seen.values()) >= 30, seen
