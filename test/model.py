"""A plain model of the program, written from SPEC.md and NOTES.md.

It judges the whole site each time, and reads pages with Python's own parser and URL functions. It
knows only the kinds of link that samples.py writes.
"""
import re
from functools import cache
from html.parser import HTMLParser
from pathlib import Path, PurePosixPath
from typing import NamedTuple
from urllib.parse import unquote, urljoin, urlsplit

HOST = "ministry.example"


class Bundle(NamedTuple):
    added: dict  # each file's bytes, by name
    removals: list  # the lines of remove.txt


class Outcome(NamedTuple):
    exit_code: int
    lines: list  # standard output, sorted


class Site(NamedTuple):
    files: dict
    folders: frozenset

    @staticmethod
    def read(top):
        found = {str(path.relative_to(top)): path for path in Path(top).rglob("*")}
        found = {name: path for name, path in found.items() if not name.startswith(".publish")}
        files = {name: path.read_bytes() for name, path in found.items() if path.is_file()}
        return Site(files, frozenset(found.keys() - files.keys()))

    def has_answer(self, link):
        folder = link[1:] if link.endswith("/") else link[1:] + "/"
        indexes = [folder + "index" + ending for ending in [".html", ".htm", ".shtml"]]
        return any(name in self.files for name in [link[1:], *indexes])

    def broken_links(self):
        return {
            (page, link)
            for page, contents in self.files.items()
            for link in links_in(page, contents)
            if not self.has_answer(link)
        }

    def check(self):
        broken = self.broken_links()
        return Outcome(1 if broken else 0, sorted(link_lines(broken)))

    def submit(self, bundle):
        """Returns the outcome, and the site afterward."""
        added, removed = bundle.added, {unquote(line) for line in bundle.removals}
        folders = {folder for name in added for folder in folders_above(name)}
        kept = {name: contents for name, contents in self.files.items() if name not in removed}
        after = Site(kept | added, self.folders | folders)

        excused = {(page, link) for page, link in self.broken_links() if page not in added}
        problems = (
            link_lines(after.broken_links() - excused)
            + lines("{}: there's no such file to withdraw", removed - self.files.keys())
            + lines("{}: only a plain file can be replaced", added.keys() & self.folders)
            + lines("{}: the bundle needs a folder here", folders & self.files.keys())
        )
        if problems:
            return Outcome(1, sorted(problems)), self
        done = lines("published {}", added) + lines("withdrew {}", removed)
        return Outcome(0, sorted(done)), after


def lines(form, names):
    return [form.format(name).replace("%", "%25") for name in names]


def link_lines(broken):
    return lines("{}", [f"{page} -> {link}" for page, link in broken])


def folders_above(name):
    return [str(folder) for folder in PurePosixPath(name).parents][:-1]


@cache
def links_in(page, contents):
    """Returns the decoded paths of the page's local links."""
    if not page.endswith((".html", ".htm", ".shtml", ".css")):
        return set()

    found, text = Addresses(), decode(contents)
    if page.endswith(".css"):
        found.add_css(text)
    else:
        found.feed(text)

    base = urljoin(f"https://{HOST}/{page}", found.base)
    urls = [urlsplit(urljoin(base, address)) for address in found.addresses]
    if page.endswith(".shtml"):
        includes = re.findall(r"""<!--#include (?:virtual|file)=["']([^$]*?)["'] -->""", text)
        urls += [urlsplit(urljoin(f"https://{HOST}/{page}", address)) for address in includes]
    return {unquote(url.path) for url in urls if url.hostname == HOST}


def decode(contents):
    try:
        return contents.decode("cp874" if b"tis-620" in contents else "utf-8")
    except UnicodeDecodeError:
        if b"charset=utf-8" in contents or is_mostly_thai_utf8(contents):
            return contents.decode("utf-8", "replace")
        return contents.decode("cp874", "replace")


def is_mostly_thai_utf8(contents):
    thai = re.findall("[\u0e00-\u0e7f]", contents.decode("utf-8", "replace"))
    return len("".join(thai).encode()) > sum(byte > 127 for byte in contents) / 2


class Addresses(HTMLParser):
    def __init__(self):
        super().__init__()
        self.addresses, self.base = [], ""

    def add_css(self, css):
        self.addresses += re.findall(r"(?:url\(|@import )'(.*?)'", re.sub(r"/\*.*?\*/", "", css))

    def handle_starttag(self, tag, attributes):
        for name, value in attributes:
            if tag == "base":
                self.base = value
            elif name in ["href", "src"]:
                self.addresses.append(value)
            elif name == "style":
                self.add_css(value)

    def handle_data(self, data):
        if self.cdata_elem == "style":
            self.add_css(data)
