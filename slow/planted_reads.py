#!/usr/bin/env python3
"""Plants reads that could leave the campaign in a copy of the program, for `stet prove` to refuse.

Run it after changing the claims about what's touched, or the functions that take a whole path.
"""
import shutil
import subprocess
import tempfile
from pathlib import Path

PROJECT = Path(__file__).resolve().parent.parent

# Each has a module, a line in it, and what's put in before that line.
OPEN = "campaign", "  given = path.display()\n"
STILL_AT = "campaign", "  now = file_details.metadata(path, follow: true) else return false\n"
READ_ALL = "input_files", "  if named is some(path) { return io.read(path) }\n"
STAMP = "input_files", "  if named is some(path) {\n"
PLANTS = [
    (*STILL_AT, '_ = io.read("{path}/public/a")'),
    (*STILL_AT, '_ = io.read_text("{path}/public/a")'),
    (*STILL_AT, '_ = file_details.metadata("{path}/public/a", follow: true)'),
    (*STILL_AT, '_ = io.real_path("{path}/public/a")'),
    (*STILL_AT, '_ = io.Folder.open_to_read("{path}/public/a")'),
    (*OPEN, '_ = io.read("{path}/public/a")'),
    (*OPEN, '_ = io.Folder.open_to_read("{path}/public/a")'),
    (*READ_ALL, 'if named is some(file) { _ = io.read("{file}/../public/a") }'),
    (*STAMP, 'if named is some(file) { _ = io.read("{file}/../public/a") }'),
    (*STAMP, 'if named is some(file) { _ = file_details.metadata("{file}.old", follow: true) }'),
]


def prove(module, line, planted):
    with tempfile.TemporaryDirectory() as folder:
        shutil.copy(PROJECT / "package.stet", folder)
        for name in "src", "proofs":
            shutil.copytree(PROJECT / name, Path(folder, name))
        source = Path(folder, f"src/{module}.stet")
        assert source.read_text().count(line) == 1, line
        source.write_text(source.read_text().replace(line, f"  {planted}\n{line}"))
        return subprocess.run(["stet", "prove"], cwd=folder, capture_output=True, text=True)


harmless = prove(*STILL_AT, "_ = path.display()")
assert harmless.returncode == 0, harmless

# It has to be one of main's claims that refuses the edit, and not a mistake in the edit itself.
runs = {plant: prove(*plant) for plant in PLANTS}
missed = [plant for plant, run in runs.items()
          if run.returncode == 0 or "src/main.stet:" not in run.stdout + run.stderr]
assert not missed, "\n".join(f"{module}: {planted}" for module, _, planted in missed)
