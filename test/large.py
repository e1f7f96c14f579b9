#!/usr/bin/env python3
"""Takes a large site through each command of $PROGRAM. An argument sets the number of pages."""
import os
import subprocess
import sys
import time
from pathlib import Path

PAGE_COUNT = int(sys.argv[1]) if len(sys.argv) > 1 else 5000
PAGES = [f"กอง{number % 50}/ข่าว{number}.html" for number in range(PAGE_COUNT)]


def write(path, text):
    Path(path).parent.mkdir(parents=True, exist_ok=True)
    Path(path).write_text(text)


def expect(arguments, exit_code, line_count):
    started = time.monotonic()
    result = subprocess.run([os.environ["PROGRAM"], *arguments.split()], capture_output=True)
    print(f"{arguments}: {time.monotonic() - started:.2f} s")
    assert (result.returncode, result.stdout.count(b"\n")) == (exit_code, line_count), result.stderr


# Each page has 12 KB of text, a menu, and a link to the next, which makes one long circle.
menu = "".join(f'<li><a href="/{page}">เมนู</a>' for page in PAGES[:30] + ["แบบ.pdf"])
body = ("<p>" + "ประกาศกระทรวง " * 10) * 30
for page, following in zip(PAGES, PAGES[1:] + PAGES[:1]):
    write(f"add-all/add/{page}", f'{menu}{body}<a href="../{following}">')
write("add-all/add/แบบ.pdf", "%PDF" * 5_000_000)
write("add-one/add/" + PAGES[0], menu)
write("remove-form/remove.txt", "แบบ.pdf")
write("remove-all/remove.txt", "\n".join(PAGES + ["แบบ.pdf"]))
os.mkdir("site")

expect("submit site add-all", 0, PAGE_COUNT + 1)
expect("submit site add-all", 0, PAGE_COUNT + 1)
assert Path("site/แบบ.pdf").read_bytes() == Path("add-all/add/แบบ.pdf").read_bytes()
expect("submit site add-one", 0, 1)
expect("check site", 0, 0)
expect("move site แบบ.pdf ฟอร์ม/แบบ.pdf", 0, 1 + PAGE_COUNT)
expect("move site ฟอร์ม/แบบ.pdf แบบ.pdf", 0, 1 + PAGE_COUNT)
assert Path("site/แบบ.pdf").read_bytes() == Path("add-all/add/แบบ.pdf").read_bytes()

# Every menu has the folder's first page, so the pages that move are updated too.
expect("move site กอง0 2570/กอง0", 0, len(PAGES[::50]) + PAGE_COUNT)
expect("check site", 0, 0)
expect("move site 2570/กอง0 กอง0", 0, len(PAGES[::50]) + PAGE_COUNT)
expect("submit site remove-form", 1, PAGE_COUNT)
expect("submit site remove-all", 0, PAGE_COUNT + 1)

# Every page is moved, updated and forwarded, and then its forwarding page is updated too.
for page, following in zip(PAGES, PAGES[1:] + PAGES[:1]):
    write(f"site/เก่า/{page}", f'{body}<a href="/เก่า/{following}">')
expect("move site เก่า ใหม่ --forward", 0, 3 * PAGE_COUNT)
expect("move site ใหม่ 2571", 0, 3 * PAGE_COUNT)
expect("check site", 0, 0)
