"""Runs the built program, $PROGRAM, and writes the folders that it reads."""
import os
import subprocess
import sys
from pathlib import Path

from model import HOST, Move, Outcome, Site


def start(*arguments, umask=0o077, prefix=()):
    """`prefix` is a command that runs the program, such as setpriv."""
    return subprocess.Popen(
        [*prefix, os.environ["PROGRAM"], *arguments],
        stdout=subprocess.PIPE,
        stderr=subprocess.PIPE,
        text=True,
        umask=umask,
    )


def finish(process, timeout=180):
    """Returns the outcome, and what was printed to standard error."""
    stdout, stderr = process.communicate(timeout=timeout)
    return Outcome(process.returncode, sorted(stdout.splitlines())), stderr


def outcome_of(process):
    return finish(process)[0]


def run(*arguments):
    return outcome_of(start(*arguments))


def command_for(change, folder, bundle_folder):
    """Returns the arguments for a bundle or a move. A bundle is written to `bundle_folder`."""
    if isinstance(change, Move):
        return ["move", folder, *change.arguments()]
    return ["submit", folder, write_bundle(bundle_folder, change)]


def run_beside_model(change, site, folder, number):
    """Makes the change in `folder`, and expects the outcome and the files that the model gives."""
    expected, after = site.apply(change)
    outcome = run(*command_for(change, folder, f"{folder}-bundle{number}"))
    assert outcome == expected, (folder, number, site, change, outcome, expected)
    assert Site.read(folder) == after, (folder, number, site, change, Site.read(folder), after)
    return outcome, after


def skip(reason):
    Path(os.environ["SKIP_FILE"]).write_text(reason)
    sys.exit()


def write_files(folder, files):
    for name, contents in files.items():
        Path(folder, name).parent.mkdir(parents=True, exist_ok=True)
        Path(folder, name).write_bytes(contents)


def write_site(folder, site):
    write_files(folder, site.files | {".publish/hosts": HOST.encode()})
    return folder


def write_bundle(folder, bundle):
    write_files(folder, {"remove.txt": "\n".join(bundle.removals).encode()})
    write_files(f"{folder}/add", bundle.added)
    return folder
