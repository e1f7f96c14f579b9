#!/usr/bin/env python3
"""Changes files that the real kernel protects in ways that the simulated disk doesn't know.

A department is played by root without its capabilities, which the kernel checks as it does anyone.
"""
import os
import subprocess
import sys
from pathlib import Path

from model import Bundle, Move, Site
from program import run, write_bundle, write_site

DEPARTMENT = ["setpriv", "--bounding-set=-all", "--inh-caps=-all"]
SITE = Site(
    {"index.html": b"", "f.pdf": b"form", "hr/a.html": b'<a href="/"><a href="/f.pdf">'},
    frozenset(["hr"]),
)


def shell(command, prefix=(), folder="."):
    return subprocess.run([*prefix, "sh", "-ec", command], cwd=folder, capture_output=True)


def attempt(change, prefix, folder):
    if isinstance(change, Move):
        arguments = ["move", folder, *change.arguments()]
    else:
        arguments = ["submit", folder, write_bundle(f"{folder}-bundle", change)]
    return subprocess.run([*prefix, os.environ["PROGRAM"], *arguments], capture_output=True)


def test_a_sticky_folder_blocks_nobody():
    write_site("site", SITE)
    assert shell("chown -R 77 site/hr; chmod 3775 site/hr").returncode == 0
    result = attempt(Bundle({}, ["hr/a.html"]), DEPARTMENT, "site")
    assert (result.returncode, result.stderr) == (2, b"publish: site/hr/a.html: access is denied\n")
    assert run("check", "site").exit_code == 0 and Site.read("site") == SITE


if shell(f"touch probe; chown 77 probe; {' '.join(DEPARTMENT)} true").returncode:
    Path(os.environ["SKIP_FILE"]).write_text("it needs root, and setpriv")
    sys.exit()

test_a_sticky_folder_blocks_nobody()
