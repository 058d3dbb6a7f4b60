"""A slow model of what's at risk in the current folder. The kernel follows the links."""
import errno
import os
import re
from pathlib import Path

from campaigns import approved_on, digest_of


def is_outside(path):
    return not Path(os.path.realpath(path)).is_relative_to(os.getcwd())


def without_ending(path):
    return re.sub(r"(/\.?)+$", "", path)


def target_of(link):
    return os.path.join(os.path.dirname(link), os.readlink(link))


def names_of(path, earlier=()):
    """Returns where a path's last name really is, and then each name that links lead on to."""
    bare = without_ending(path)
    folder, name = os.path.split(bare)
    real = os.path.normpath(os.path.join(os.path.realpath(folder), name))
    if real in earlier or not Path(real).is_relative_to(os.getcwd()):
        return []
    if os.path.islink(bare):
        return [real] + names_of(target_of(real) + path[len(bare):], (*earlier, real))
    return [real] if os.path.exists(path) else []


def passed_by(path, links=()):
    """Yields each name that a path, or the target of a link on it, goes on from."""
    parts = without_ending(path).split("/")
    for end in range(1, len(parts) + 1):
        names = names_of("/".join(parts[:end]))
        if end < len(parts):
            yield from names
        if names and os.path.islink(names[0]) and names[0] not in links:
            yield from passed_by(target_of(names[0]), (*links, names[0]))


def undated(reveals):
    """Returns the paths in the private folder that have no date, and those that are unread."""
    dated = [name for _, path in reveals for name in names_of(path)]
    passed = {name for _, path in reveals for name in passed_by(path)} - {os.getcwd()}

    at_risk, unread, checked, queue = [], [], set(), ["private"]
    for path in queue:
        names = names_of(path)
        if any(Path(name).is_relative_to(top) for name in names for top in dated):
            continue
        is_passed = path == "private" or any(name in passed for name in names)
        if is_passed and is_outside(path):
            unread.append(path)
        elif not (is_passed and os.path.isdir(path)):
            at_risk.append(path)
        elif names[-1] not in checked:
            checked.add(names[-1])
            queue += [f"{path}/{name}" for name in sorted(os.listdir(path))]
    return at_risk, unread


def names_in(folders):
    return [os.path.join(folder, name) for folder in folders for name in sorted(os.listdir(folder))]


def folders_from(start):
    """Returns the shortest path to each folder that can be reached, by its real path."""
    folders, queue = {}, [start]
    for path in queue:
        if os.path.isdir(path) and not is_outside(path) and os.path.realpath(path) not in folders:
            folders[os.path.realpath(path)] = path
            queue += names_in([path])
    return folders


def secret_folders(reveals, on):
    """Returns the latest date of each folder that's still secret, by its real path."""
    return {real: date for date, path in sorted(reveals) if on < date
            for real in folders_from(path)}


def first_missing(path, links=()):
    """Returns the real path of the first missing name on a path's way, if a folder could hold it."""
    parts = path.split("/")
    for end in range(1, len(parts) + 1):
        so_far = "/".join(parts[:end]) or "/"
        if os.path.exists(so_far):
            continue
        folder = os.path.realpath(os.path.dirname(so_far))
        name = os.path.join(folder, parts[end - 1])
        if not os.path.islink(so_far):
            return name if os.path.isdir(folder) else None
        return None if name in links else first_missing(target_of(name), (*links, name))


def missing_in(path):
    name = first_missing(path)
    return name and os.path.dirname(name)


def is_hollow(path, approved):
    names = [f"{folder}/{name}" for folder in folders_from(path) for name in os.listdir(folder)]
    return not any(is_outside(name) or os.path.isfile(name) and digest_of(name) not in approved
                   for name in names)


def placeholder_dates(path, secret, approved):
    """If a path leads to an approved file, returns the date of each secret folder that holds that
    file's name, or a link on the way."""
    if is_outside(path) or digest_of(path) not in approved:
        return []
    names = names_of(path) + list(filter(os.path.islink, passed_by(path)))
    return [secret[folder] for folder in map(os.path.dirname, names) if folder in secret]


def dead_end_dates(path, secret):
    """If a path leads nowhere, though no name is missing, returns the date of each secret folder
    that holds a link on the way."""
    if error_of(path) not in (errno.ELOOP, errno.ENOTDIR):
        return []
    return [secret[folder] for folder in map(os.path.dirname, links_on(path)) if folder in secret]


def error_of(path):
    try:
        os.stat(path)
    except OSError as error:
        return error.errno


def links_on(path, earlier=()):
    """Yields the real path of each link that's followed on a path's way, as far as that goes."""
    parts = path.split("/")
    for end in range(1, len(parts) + 1):
        so_far = "/".join(parts[:end])
        if os.path.islink(so_far):
            link = os.path.join(os.path.realpath(os.path.dirname(so_far)), parts[end - 1])
            if link not in earlier:
                yield link
                yield from links_on(target_of(link), (*earlier, link))


def open_names(secret):
    """Returns the public folder, and each public name in a folder that isn't secret."""
    return ["public"] + [f"{path}/{name}" for real, path in folders_from("public").items()
                         if real not in secret for name in os.listdir(path)]


def leads(reveals, on):
    """Returns each public path that leads into a secret folder but exposes nothing, with a date."""
    secret, approved = secret_folders(reveals, on), approved_on(on)
    paths = open_names(secret)
    into = {path: os.path.realpath(path) if os.path.isdir(path) else missing_in(path)
            for path in paths}
    return ([(path, secret[folder]) for path, folder in into.items()
             if folder in secret and is_hollow(path, approved)]
            + [(path, max(dates)) for path in paths
               if (dates := placeholder_dates(path, secret, approved))])


def dead_ends(reveals, on):
    secret = secret_folders(reveals, on)
    return [(path, max(dates)) for path in open_names(secret)
            if (dates := dead_end_dates(path, secret))]


def names_to_blocker(path):
    """If a path goes on from a file, returns each link on the way, and then the file's own name."""
    if error_of(path) != errno.ENOTDIR:
        return []
    links = list(links_on(path))
    ways = [target_of(link).split("/") for link in links]
    gone_past = ("/".join(parts[:end]) for parts in ways for end in range(1, len(parts)))
    return links + [os.path.realpath(name) for name in gone_past if os.path.isfile(name)][-1:]


def named_lines(reveals, on):
    """Returns the latest date of each name of a file that has a still-secret line of its own."""
    return {names_of(path)[0]: date for date, path in sorted(reveals)
            if on < date and os.path.isfile(path) and not is_outside(path)}


def blocked(reveals, on, dates_of):
    """Returns each public path that goes on from a file, with the latest date of the names on its
    way. `dates_of` gives a name's date, if it has one."""
    return [(path, max(dates)) for path in open_names(secret_folders(reveals, on))
            if (dates := list(filter(None, map(dates_of, names_to_blocker(path)))))]


def blocked_in_folders(reveals, on):
    secret = secret_folders(reveals, on)
    return blocked(reveals, on, lambda name: secret.get(os.path.dirname(name)))


def blocked_by_names(reveals, on):
    return blocked(reveals, on, named_lines(reveals, on).get)


def named_files(reveals, on):
    """Returns each public path that leads to an approved file, if a line that's still secret names
    it or a name that it links to. Each comes with the latest of those lines' dates."""
    lines, approved = named_lines(reveals, on), approved_on(on)
    return [(path, max(dates)) for path in open_names(secret_folders(reveals, on))
            if not is_outside(path) and digest_of(path) in approved
            and (dates := [lines[name] for name in names_of(path) if name in lines])]


def outlets(reveals, on):
    """Returns the secret path of each broken link whose first missing name would be public."""
    public, secret = folders_from("public"), {}
    for date, start in sorted(reveals, key=lambda reveal: reveal[0], reverse=True):
        if on < date:
            secret = folders_from(start) | secret
    awaited = set(map(first_missing, names_in(public))) - {None}
    return [link for link in names_in(secret.values()) if not is_outside(link)
            and (missing_in(link) in public or first_missing(link) in awaited)]
