#!/usr/bin/env python3
"""Takes sites through runs of bundles, and compares each outcome and each file with the model's.

An argument sets the number of sites.
"""
import random
import sys
from collections import Counter

from model import HOST, decode
from program import run, run_beside_model, write_site
from samples import random_bundle, random_site

SITE_COUNT = int(sys.argv[1]) if len(sys.argv) > 1 else 120
BUNDLES_PER_SITE = 10


def cases_in(site, bundle, outcome):
    """Says of each case that the test is meant to reach whether this run did."""
    refused = {line.partition(" -> ")[0] for line in outcome.lines if " -> " in line}
    outside = {page: site.files[page] for page in refused - bundle.added.keys()}
    old_broken = {page for page, _ in site.broken_links()}
    is_accepted = outcome.exit_code == 0
    return {
        "a withdrawal goes ahead": is_accepted and bool(bundle.removals),
        "an old broken link is excused": is_accepted and bool(old_broken - bundle.added.keys()),
        "a page with an old broken link refuses": bool(old_broken & outside.keys()),
        "a style sheet refuses": any(page.endswith(".css") for page in outside),
        "a .inc or .ssi file refuses": any(page.endswith((".inc", ".SSI")) for page in outside),
        "a base refuses": any(b"<base" in page for page in outside.values()),
        "a page with an include refuses": any(
            page.endswith(".shtml") and b"#include" in outside[page] for page in outside
        ),
        "a full address refuses": any(HOST in decode(page) for page in outside.values()),
        "a TIS-620 page refuses": any("ฉบับ".encode("cp874") in page for page in outside.values()),
        "a damaged page refuses": any("\ufffd" in decode(page) for page in outside.values()),
        "several pages refuse": len(refused) > 1,
        "a file is in a folder's way": any("needs a folder" in line for line in outcome.lines),
        "a folder is in a file's way": any("only a plain" in line for line in outcome.lines),
    }


reached = Counter()
for seed in range(SITE_COUNT):
    dice = random.Random(seed)
    site = random_site(dice)
    folder = write_site(f"{seed}/site", site)
    for number in range(BUNDLES_PER_SITE):
        bundle = random_bundle(dice, site)
        outcome, after = run_beside_model(bundle, site, folder, number)
        assert run("check", folder) == after.check(), (seed, number, after)
        reached.update(cases_in(site, bundle, outcome))
        site = after

assert min(reached.values()) >= 10, reached
