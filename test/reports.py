"""Runs the built program in the current folder, and takes its report apart. It has no rules."""
import collections
import os
import re
import subprocess

# A public path that gives a secret away. `how` is "same file" or "copy".
Exposure = collections.namedtuple("Exposure", "secret until how path")


class Report:
    def __init__(self, run):
        self.run = run
        self.code = run.returncode
        text = run.stdout
        self.shown_early = next(iter(re.findall(r"\AShowing (.*) early\n\n", text)), None)
        self.secrets = secrets_in(text)
        self.exposures = [
            Exposure(secret, until, how, path)
            for paragraph in text.split("\n\n")
            for secret, until in secrets_in(paragraph)
            for how, path in re.findall(r"^  (same file|copy): (\S+)", paragraph, re.M)
        ]
        self.other_routes = re.findall(r"^  (\S+) also leads to (\S+)$", text, re.M)
        self.at_risk = section(text, "At risk")
        self.not_read = section(text, "Not read")
        self.approved = section(text, "Approved")
        self.last_line = text.removesuffix("\n").rpartition("\n")[2]

    def __repr__(self):
        return repr(self.run)


def secrets_in(text):
    return re.findall(r"^(\S+) is secret until (\S+)$", text, re.M)


def section(text, heading):
    """Returns what's before and after the colon on each line below a heading, if that's there."""
    if f"{heading}:" not in text:
        return []
    lines = text.partition(f"{heading}:\n")[2].partition("\n\n")[0].split("\n")
    matches = [re.fullmatch(r"  (.+?): (.+)", line) for line in lines]
    assert all(matches), text
    return [match.groups() for match in matches]


def survey(on, shown_early=None):
    option = ["--show-early", shown_early] if shown_early else []
    run = subprocess.run([os.environ["PROGRAM"], ".", "--on", on, *option],
                         capture_output=True, text=True, timeout=60)
    assert run.stdout, run
    return Report(run)
