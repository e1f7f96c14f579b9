#!/usr/bin/env python3
"""Runs the built program, $PROGRAM, as many processes on the real kernel's locks.

The site is audited with Python's own URL functions, and not with the program's.
"""
import fcntl
import hashlib
import os
import random
import re
import subprocess
import time
from concurrent.futures import ThreadPoolExecutor
from pathlib import Path
from urllib.parse import quote, unquote, urljoin

PROGRAM = os.environ["PROGRAM"]
PAGES = ["a.html", "ข่าว/ก.html", "ข่าว/ข.html", "กอง/index.html", "กอง/index.htm"]
FORMS = ["แบบ/ก.pdf", "แบบ/ข ค.pdf", "แบบ/ง.pdf"]


def write_bundle(folder, added, removed):
    Path(folder).mkdir(parents=True)
    Path(folder, "remove.txt").write_text("\n".join(removed))
    for name, text in added.items():
        Path(folder, "add", name).parent.mkdir(parents=True, exist_ok=True)
        Path(folder, "add", name).write_text(text)
    return folder


def start(*arguments):
    return subprocess.Popen(
        [PROGRAM, *arguments], stdout=subprocess.PIPE, stderr=subprocess.PIPE, text=True
    )


def run(*arguments):
    return subprocess.run([PROGRAM, *arguments], capture_output=True, text=True, timeout=120)


def read_site(site):
    paths = [path for path in Path(site).rglob("*") if ".publish" not in path.parts]
    return {str(path.relative_to(site)): path.read_text() for path in paths if path.is_file()}


def broken_pages(files):
    def works(page, address):
        path = unquote(urljoin("/" + page, address))[1:]
        return any(path + index in files for index in ["", "index.html", "index.htm"])

    return {
        page
        for page, text in files.items()
        if not all(works(page, address) for address in re.findall('href="(.*?)"', text))
    }


def random_change(dice):
    def spell(path):
        return "".join(dice.choice([letter, quote(letter)]) for letter in path)

    def link_from(page):
        top = dice.choice(["/", "../" * page.count("/")])
        return f'<a href="{top}{spell(dice.choice(PAGES + FORMS + ["กอง/"]))}">'

    added, removed = {}, []
    for name in dice.sample(PAGES + FORMS, dice.randint(1, 3)):
        if dice.random() < 0.4:
            removed.append(spell(name))
        else:
            links = dice.randint(0, 2) if name in PAGES else 0
            added[name] = f"{dice.random()}" + "".join(link_from(name) for _ in range(links))
    return added, removed


def test_spellings_share_a_lock(site):
    assert run("submit", site, write_bundle("form", {"ก.pdf": ""}, [])).returncode == 0
    plain = write_bundle("plain", {"a.html": '<a href="ก.pdf">'}, [])
    escaped = write_bundle("escaped", {"b.html": '<a href="%e0%b8%81.pdf">'}, [])
    withdraw = write_bundle("withdraw", {}, ["%E0%B8%81.pdf"])
    unrelated = write_bundle("unrelated", {"c.html": ""}, [])

    def exit_codes(*bundles):
        return [run("submit", site, bundle, "--wait", "0s").returncode for bundle in bundles]

    key = int.from_bytes(hashlib.sha256("ก.pdf".encode()).digest()[:8], "big") >> 2
    with open(f"{site}/.publish/locks/{key % 256}", "r+") as locks:
        fcntl.lockf(locks, fcntl.LOCK_EX, 1, key)
        assert exit_codes(plain, escaped, withdraw, unrelated) == [3, 3, 3, 0]
        fcntl.lockf(locks, fcntl.LOCK_SH, 1, key)
        waiter = start("submit", site, withdraw, "--wait", "2m")
        assert waiter.stderr.readline() == "publish: waiting for /ก.pdf\n"
        assert exit_codes(plain, escaped) == [0, 0]
    assert waiter.communicate()[0] == "a.html -> /ก.pdf\nb.html -> /ก.pdf\n"


def test_races_and_kills(site):
    def submit(number):
        dice = random.Random(number)
        bundle = write_bundle(f"race/{number}", *random_change(dice))
        process = start("submit", site, bundle, "--wait", "2m")
        is_killed = dice.random() < 0.25
        if is_killed:
            time.sleep(dice.random() * 0.02)
            process.kill()
        output = process.communicate()
        assert process.returncode in ([0, 1, -9] if is_killed else [0, 1]), output

    with ThreadPoolExecutor(8) as departments:
        for first in range(0, 800, 8):
            list(departments.map(submit, range(first, first + 8)))
            result = run("check", site)
            assert result.returncode == 0 and not broken_pages(read_site(site)), result
            assert not list(Path(site, ".publish").glob("plans/*"))
            assert not list(Path(site, ".publish").glob("drafts/*"))


for test in [test_spellings_share_a_lock, test_races_and_kills]:
    os.mkdir(test.__name__)
    test(test.__name__)
