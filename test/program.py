"""Runs the built program, $PROGRAM, and writes the folders that it reads."""
import os
import subprocess
from pathlib import Path

from model import HOST, Outcome


def start(*arguments, umask=0o077):
    return subprocess.Popen(
        [os.environ["PROGRAM"], *arguments],
        stdout=subprocess.PIPE,
        stderr=subprocess.PIPE,
        text=True,
        umask=umask,
    )


def outcome_of(process):
    stdout, _ = process.communicate(timeout=180)
    return Outcome(process.returncode, sorted(stdout.splitlines()))


def run(*arguments):
    return outcome_of(start(*arguments))


def write_files(folder, files):
    for name, contents in files.items():
        Path(folder, name).parent.mkdir(parents=True, exist_ok=True)
        Path(folder, name).write_bytes(contents)


def write_site(folder, site):
    write_files(folder, site.files | {".publish/hosts": HOST.encode()})
    return folder


def write_bundle(folder, bundle):
    write_files(folder, {"remove.txt": "\n".join(bundle.removals).encode()})
    write_files(f"{folder}/add", bundle.added)
    return folder
