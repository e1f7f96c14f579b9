#!/usr/bin/env python3
"""Takes a large site through each command of $PROGRAM. An argument sets the number of pages."""
import os
import sys
import time
from pathlib import Path

from model import Bundle
from program import finish, start, write_bundle, write_files

PAGE_COUNT = int(sys.argv[1]) if len(sys.argv) > 1 else 5000
PAGES = [f"กอง{number % 50}/ข่าว{number}.html" for number in range(PAGE_COUNT)]


def expect(arguments, exit_code, line_count):
    started = time.monotonic()
    outcome, stderr = finish(start(*arguments.split()), timeout=None)
    print(f"{arguments}: {time.monotonic() - started:.2f} s")
    assert (outcome.exit_code, len(outcome.lines)) == (exit_code, line_count), stderr


# Each page has 12 KB of text, a menu, and a link to the next, which makes one long circle.
menu = "".join(f'<li><a href="/{page}">เมนู</a>' for page in PAGES[:30] + ["แบบ.pdf"])
body = ("<p>" + "ประกาศกระทรวง " * 10) * 30
for page, following in zip(PAGES, PAGES[1:] + PAGES[:1]):
    write_files("add-all/add", {page: f'{menu}{body}<a href="../{following}">'.encode()})
write_files("add-all/add", {"แบบ.pdf": b"%PDF" * 5_000_000})
write_files("add-one/add", {PAGES[0]: menu.encode()})
write_bundle("remove-form", Bundle({}, ["แบบ.pdf"]))
write_bundle("remove-all", Bundle({}, PAGES + ["แบบ.pdf"]))
os.mkdir("site")

expect("submit site add-all", 0, PAGE_COUNT + 1)
expect("submit site add-all", 0, PAGE_COUNT + 1)
assert Path("site/แบบ.pdf").read_bytes() == Path("add-all/add/แบบ.pdf").read_bytes()
expect("submit site add-one", 0, 1)
expect("check site", 0, 0)
expect("move site แบบ.pdf ฟอร์ม/แบบ.pdf", 0, 1 + PAGE_COUNT)
expect("move site ฟอร์ม/แบบ.pdf แบบ.pdf", 0, 1 + PAGE_COUNT)
assert Path("site/แบบ.pdf").read_bytes() == Path("add-all/add/แบบ.pdf").read_bytes()

# Every menu has the folder's first page, so the pages that move are updated too.
expect("move site กอง0 2570/กอง0", 0, len(PAGES[::50]) + PAGE_COUNT)
expect("check site", 0, 0)
expect("move site 2570/กอง0 กอง0", 0, len(PAGES[::50]) + PAGE_COUNT)
expect("submit site remove-form", 1, PAGE_COUNT)
expect("submit site remove-all", 0, PAGE_COUNT + 1)

# Every page is moved, updated and forwarded, and then its forwarding page is updated too.
for page, following in zip(PAGES, PAGES[1:] + PAGES[:1]):
    write_files("site/เก่า", {page: f'{body}<a href="/เก่า/{following}">'.encode()})
expect("move site เก่า ใหม่ --forward", 0, 3 * PAGE_COUNT)
expect("move site ใหม่ 2571", 0, 3 * PAGE_COUNT)
expect("check site", 0, 0)
