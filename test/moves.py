#!/usr/bin/env python3
"""Takes sites through runs of moves, and compares each outcome and each byte with the model's.

An argument sets the number of sites. As many again have moves with --forward.
"""
import random
import re
import sys
from collections import Counter
from urllib.parse import unquote

from model import HOST, charset_of, decode, is_at, links_in
from program import run_beside_model, write_site
from samples import random_move, random_site

SITE_COUNT = int(sys.argv[1]) if len(sys.argv) > 1 else 250
MOVES_PER_SITE = 8


def final_name(name, move):
    old, new = unquote(move.old), unquote(move.new)
    return new + name[len(old) :] if is_at(name, old) else name


def files_reached(site, page):
    return {site.answer(link) for link in links_in(page, site.files[page])} - {None}


def expect_links_followed(site, move, after):
    """Reads the pages with Python's parser, and not as the model's move does."""
    for page in site.files:
        wanted = {final_name(name, move) for name in files_reached(site, page)}
        assert wanted <= files_reached(after, final_name(page, move)), (site, move, page)


def expect_old_addresses_work(site, move, after):
    """Goes to each address that a moved page had, as a visitor with a bookmark would."""
    folders = [f"/{folder}{slash}" for folder in site.folders for slash in ["", "/"]]
    for address in ["/", *folders, *(f"/{name}" for name in site.files)]:
        page = site.answer(address)
        if page and page.endswith(("html", "htm")) and final_name(page, move) != page:
            landed = after.answer(address)
            if landed == page:
                refresh = re.search(r'"refresh" content="0; url=(.*?)"', after.files[page].decode())
                landed = after.answer(unquote(refresh[1]))
            assert landed == final_name(page, move), (site, move, address)


def cases_in(site, move, outcome, after):
    """Says of each case that the test is meant to reach whether this run did."""
    is_done = outcome.exit_code == 0
    versions = {
        name: (contents, after.files[final_name(name, move)])
        for name, contents in site.files.items()
        if is_done
    }
    edited = {name: pair for name, pair in versions.items() if pair[0] != pair[1]}
    pages = [before for before, _ in edited.values()]
    return {
        "several files move": sum(line.startswith("moved") for line in outcome.lines) > 1,
        "a moved page is edited": any(final_name(name, move) != name for name in edited),
        "a page with a broken link is edited": any(
            page in edited for page, _ in site.broken_links()
        ),
        "a style sheet is edited": any(name.endswith(".css") for name in edited),
        "a .inc or .ssi file is edited": any(name.endswith((".inc", ".SSI")) for name in edited),
        "a page with a base is edited": any(b"<base" in page for page in pages),
        "a page with a full address is edited": any(HOST in decode(page) for page in pages),
        "a TIS-620 page is edited": any(charset_of(page) == "cp874" for page in pages),
        "a damaged page is edited": any("\ufffd" in decode(page) for page in pages),
        "a page is forwarded": any(line.startswith("forwarded") for line in outcome.lines),
        "a forwarding page is edited": any(b"has moved" in page for page in pages),
        "a forwarding page moves": any(
            b"has moved" in site.files[name] and final_name(name, move) != name for name in versions
        ),
        "an include refuses": not is_done and any(" -> " in line for line in outcome.lines),
        "a name is taken": any("already there" in line for line in outcome.lines),
        "there's nothing to move": any("no such file" in line for line in outcome.lines),
    }


reached = Counter()
for seed in range(2 * SITE_COUNT):
    dice = random.Random(seed)
    site = random_site(dice)
    folder = write_site(f"{seed}/site", site)
    for number in range(MOVES_PER_SITE):
        move = random_move(dice, site, may_forward=seed >= SITE_COUNT)
        outcome, after = run_beside_model(move, site, folder, number)
        if outcome.exit_code == 0:
            expect_links_followed(site, move, after)
            if move.forwards:
                expect_old_addresses_work(site, move, after)
        reached.update(cases_in(site, move, outcome, after))
        site = after

assert min(reached.values()) >= 10, reached
