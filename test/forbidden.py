#!/usr/bin/env python3
"""Changes files that the real kernel protects in ways that the simulated disk doesn't know.

A department is played by root without its capabilities, which the kernel checks as it does anyone.
"""
import subprocess
from collections import Counter
from itertools import product
from pathlib import Path

from model import Bundle, Move, Site
from program import command_for, finish, run, skip, start, write_site

DEPARTMENT = ["setpriv", "--bounding-set=-all", "--inh-caps=-all"]
SITE = Site(
    {"index.html": b"", "f.pdf": b"form", "hr/a.html": b'<a href="/"><a href="/f.pdf">'},
    frozenset(["hr", "hr/sub"]),
)

# Each change, and a shell command that needs the same rights. A folder is read to be synced.
DELETE, REPLACE = "sync hr; rm -f hr/a.html", "sync hr; touch new; mv -f new hr/a.html"
FILL_NEW_FOLDER = "mkdir -m $(stat -c %a hr) {0}; touch {0}/a"
CHANGES = [
    (Bundle({"a.pdf": b""}, ["hr/a.html"]), DELETE),
    (Bundle({"a.pdf": b"", "hr/a.html": b"new"}, []), REPLACE),
    (Bundle({"hr/b.html": b""}, []), "sync hr; touch hr/b.html"),
    (Bundle({"hr/sub/b.html": b""}, []), "sync hr; touch hr/sub/b.html"),
    (Bundle({"hr/new/b.html": b""}, []), "sync hr; " + FILL_NEW_FOLDER.format("hr/new")),
    (Move("hr/a.html", "b.html"), DELETE),
    (Move("hr/a.html", "b.html", forwards=True), REPLACE),
    (Move("f.pdf", "g.pdf"), REPLACE),
    (Move("hr", "staff"), f"{DELETE}; " + FILL_NEW_FOLDER.format("staff")),
]
OWNERS = [
    f"chown {folder_owner} hr; chown {file_owner} hr/a.html; chmod {mode} hr"
    for folder_owner, file_owner in product([0, 77], repeat=2)
    for mode in [3775, 2775, 2755, 570, 733]
]
ATTRIBUTES = [f"chattr +{letter} {name}" for letter in "ia" for name in ["hr", "hr/a.html"]]


def shell(command, prefix=(), folder="."):
    return subprocess.run([*prefix, "sh", "-ec", command], cwd=folder, capture_output=True)


def write_protected_site(folder, protection):
    write_site(folder, SITE)
    assert shell(f"mkdir hr/sub; {protection}", folder=folder).returncode == 0, protection


def attempt(change, prefix, folder):
    return finish(start(*command_for(change, folder, f"{folder}-bundle"), prefix=prefix))


def test_a_sticky_folder_blocks_nobody():
    write_protected_site("site", "chown -R 77 hr; chmod 3775 hr")
    outcome, stderr = attempt(Bundle({}, ["hr/a.html"]), DEPARTMENT, "site")
    assert (outcome.exit_code, stderr) == (2, "publish: site/hr/a.html: access is denied\n")
    assert run("check", "site").exit_code == 0 and Site.read("site") == SITE


def test_just_what_is_allowed_is_accepted(name, protections):
    allowed = Counter()
    cases = product(protections, CHANGES, [DEPARTMENT, []])
    for number, (protection, (change, by_hand), prefix) in enumerate(cases):
        case, folder, twin = (protection, change, prefix), f"{name}/{number}", f"{name}/twin{number}"
        try:
            write_protected_site(folder, protection)
            write_protected_site(twin, protection)
            is_allowed = shell(by_hand, prefix, twin).returncode == 0
            outcome, stderr = attempt(change, prefix, folder)
        finally:
            if "chattr" in protection:
                shell(f"chattr -R -ia {folder} {twin}")

        assert outcome.exit_code == (0 if is_allowed else 2), (case, outcome, stderr)
        assert is_allowed or stderr.endswith(": access is denied\n"), (case, outcome, stderr)
        assert not list(Path(folder, ".publish").glob("plans/*")), case
        assert run("check", folder).exit_code == 0, case
        assert Site.read(folder) == (SITE.apply(change)[1] if is_allowed else SITE), case
        allowed[is_allowed] += 1

    assert allowed[True] >= 10 and allowed[False] >= 10, allowed


if shell(f"touch probe; chown 77 probe; {' '.join(DEPARTMENT)} true").returncode:
    skip("it needs root, and setpriv")

test_a_sticky_folder_blocks_nobody()
test_just_what_is_allowed_is_accepted("owners", OWNERS)
if shell("chattr +i probe; chattr -i probe").returncode:
    skip("owners were tested, but chattr doesn't work here")

test_just_what_is_allowed_is_accepted("attributes", ATTRIBUTES)
