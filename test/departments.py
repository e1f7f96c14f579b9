#!/usr/bin/env python3
"""Runs the built program as many processes at once, on the real kernel's locks."""
import fcntl
import hashlib
import os
import random
import signal
import time
from concurrent.futures import ThreadPoolExecutor
from pathlib import Path

from model import Bundle, Move, Outcome, Site
from program import command_for, outcome_of, run, start, write_bundle, write_site
from samples import random_bundle, random_move, random_site

KILLED = Outcome(-signal.SIGKILL, [])


def open_lock_file(folder, name):
    """Returns the file that has the name's lock, and which byte of it that is."""
    key = int.from_bytes(hashlib.sha256(name.encode()).digest()[:8], "big") >> 2
    os.makedirs(f"{folder}/.publish/locks", exist_ok=True)
    return open(f"{folder}/.publish/locks/{key % 256}", "a+"), key


def test_spellings_share_a_lock():
    os.mkdir("site")
    assert run("submit", "site", write_bundle("form", Bundle({"ก.pdf": b""}, []))).exit_code == 0
    plain = write_bundle("plain", Bundle({"a.html": '<a href="ก.pdf">'.encode()}, []))
    escaped = write_bundle("escaped", Bundle({"b.html": b'<a href="%e0%b8%81.pdf">'}, []))
    withdraw = write_bundle("withdraw", Bundle({}, ["%E0%B8%81.pdf"]))
    unrelated = write_bundle("unrelated", Bundle({"c.html": b""}, []))

    def exit_codes(*bundles):
        return [run("submit", "site", bundle, "--wait", "0s").exit_code for bundle in bundles]

    locks, key = open_lock_file("site", "ก.pdf")
    with locks:
        fcntl.lockf(locks, fcntl.LOCK_EX, 1, key)
        assert exit_codes(plain, escaped, withdraw, unrelated) == [3, 3, 3, 0]
        fcntl.lockf(locks, fcntl.LOCK_SH, 1, key)
        waiter = start("submit", "site", withdraw, "--wait", "2m")
        assert waiter.stderr.readline() == "publish: waiting for /ก.pdf\n"
        assert exit_codes(plain, escaped) == [0, 0]
    assert waiter.communicate()[0] == "a.html -> /ก.pdf\nb.html -> /ก.pdf\n"


def test_a_waiting_move_keeps_to_its_site():
    ours, theirs = (Site({"d/f.pdf": text}, frozenset(["d"])) for text in [b"one", b"two"])
    write_site("current", ours)
    write_site("next", theirs)
    locks, key = open_lock_file("current", "d")
    with locks:
        fcntl.lockf(locks, fcntl.LOCK_EX, 1, key)
        waiter = start("move", "current", "d", "e")
        assert waiter.stderr.readline() == "publish: waiting for /d\n"
        os.rename("current", "former")
        os.rename("next", "current")
    assert (outcome_of(waiter), Site.read("former")) == ours.move(Move("d", "e"))
    assert Site.read("current") == theirs


def has_serial_order(site, runs, final, tried=None):
    """Whether taking these runs one at a time, in some order, gives their outcomes and `final`.

    Each is a bundle or a move, and its outcome. A kill can cut a report short, and a run that was
    killed before its first line may never have begun.
    """
    if not runs:
        return site == final

    # Unrelated runs reach the same state in any order, and it only needs trying once.
    tried = set() if tried is None else tried
    state = (frozenset(site.files.items()), site.folders, tuple(map(id, runs)))
    if state in tried:
        return False
    tried.add(state)

    for position, (change, outcome) in enumerate(runs):
        expected, after = site.apply(change)
        others = runs[:position] + runs[position + 1 :]
        was_killed = outcome.exit_code == KILLED.exit_code
        if outcome != expected and not (was_killed and {*outcome.lines} <= {*expected.lines}):
            continue

        # A run that changes nothing can't affect the rest, so no other place for it need be tried.
        if after == site and outcome != KILLED:
            return has_serial_order(site, others, final, tried)
        if has_serial_order(after, others, final, tried):
            return True
    return site == final and all(outcome == KILLED for _, outcome in runs)


def test_serial_orders_are_told_apart():
    form = Site({"form": b""}, frozenset())
    cite, withdraw = Bundle({"a.html": b'<a href="form">'}, []), Bundle({}, ["form"])
    (published, cited), (withdrew, empty) = form.submit(cite), form.submit(withdraw)
    refused = Outcome(1, ["a.html -> /form"])

    def is_allowed(cite_outcome, withdraw_outcome, final):
        return has_serial_order(form, [(cite, cite_outcome), (withdraw, withdraw_outcome)], final)

    assert is_allowed(published, refused, cited) and is_allowed(refused, withdrew, empty)
    assert is_allowed(KILLED, refused, cited) and is_allowed(KILLED, withdrew, empty)
    assert not is_allowed(Outcome(KILLED.exit_code, published.lines), withdrew, empty)
    assert not is_allowed(refused, refused, form)
    assert not is_allowed(published, refused, form) and not is_allowed(KILLED, refused, form)
    assert not is_allowed(published, withdrew, Site(cite.added, frozenset()))


def race(commands, kill_delays):
    def run_or_kill(command, kill_delay):
        umask = random.Random(command[2]).choice([0, 0o022, 0o077, 0o777])
        process = start(*command, "--wait", "2m", umask=umask)
        if kill_delay is None:
            outcome = outcome_of(process)
            assert outcome.exit_code in [0, 1], (command, outcome)
            return outcome
        time.sleep(kill_delay)
        process.kill()
        return outcome_of(process)

    with ThreadPoolExecutor(len(commands)) as departments:
        return list(departments.map(run_or_kill, commands, kill_delays))


def set_shared_modes(folder):
    for path in [Path(folder), *Path(folder).rglob("*")]:
        path.chmod(shared_mode(path))


def shared_mode(path):
    return 0o2775 if path.is_dir() else 0o664


def test_races_and_kills(seeds, move_count, may_forward=False):
    rivals_refused = 0
    for seed in seeds:
        dice = random.Random(seed)
        site = random_site(dice)
        folder = write_site(f"{seed}/site", site)
        set_shared_modes(folder)
        for turn in range(5):
            changes = [random_bundle(dice, site) for _ in range(8 - move_count)]
            changes += [random_move(dice, site, may_forward) for _ in range(move_count)]
            commands = [
                command_for(each, folder, f"{seed}/{turn}-{n}") for n, each in enumerate(changes)
            ]
            kill_delays = [dice.random() * 0.02 if dice.random() < 0.25 else None for _ in changes]
            runs = list(zip(changes, race(commands, kill_delays)))

            checked = run("check", folder)
            final = Site.read(folder)
            assert has_serial_order(site, runs, final), (site, runs, final)
            assert checked == final.check(), (checked, final)
            assert not list(Path(folder, ".publish").glob("plans/*"))
            assert not list(Path(folder, ".publish").glob("drafts/*"))
            for path in Path(folder).rglob("*"):
                assert path.stat().st_mode & 0o7777 == shared_mode(path), path

            rivals_refused += sum(
                outcome.exit_code == 1 and site.apply(change)[0].exit_code == 0
                for change, outcome in runs
            )
            site = final

    # The races have to include changes that were harmless until another got in first.
    assert rivals_refused >= 20, rivals_refused


test_spellings_share_a_lock()
test_a_waiting_move_keeps_to_its_site()
test_serial_orders_are_told_apart()
test_races_and_kills(range(30), move_count=0)
test_races_and_kills(range(30, 60), move_count=3)
test_races_and_kills(range(60, 90), move_count=3, may_forward=True)
