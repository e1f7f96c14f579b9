"""A plain model of the program, written from SPEC.md, README.md and NOTES.md.

It judges the whole site each time, and reads pages with Python's own parser and URL functions. It
knows only the kinds of link that samples.py writes, and those in a forwarding page.
"""
import posixpath
import re
from functools import cache
from html.parser import HTMLParser
from pathlib import Path, PurePosixPath
from typing import NamedTuple
from urllib.parse import quote, unquote, urljoin, urlsplit

HOST = "ministry.example"
SERVER_PAGES = (".shtml", ".inc", ".ssi")
PAGES = (".html", ".htm", ".css", *SERVER_PAGES)
FORWARDING_PAGE = (
    '<!DOCTYPE html><meta charset="utf-8"><meta http-equiv="refresh" content="0; url=PATH">'
    '<a href="PATH">This page has moved.</a>\n'
)


class Bundle(NamedTuple):
    added: dict  # each file's bytes, by name
    removals: list  # the lines of remove.txt


class Move(NamedTuple):
    old: str  # as it's spelled on the command line
    new: str
    forwards: bool = False

    def arguments(self):
        return [self.old, self.new] + ["--forward"] * self.forwards


class Outcome(NamedTuple):
    exit_code: int
    lines: list  # standard output, sorted


class Site(NamedTuple):
    files: dict
    folders: frozenset

    @staticmethod
    def read(top):
        found = {str(path.relative_to(top)): path for path in Path(top).rglob("*")}
        found = {name: path for name, path in found.items() if not name.startswith(".publish")}
        files = {name: path.read_bytes() for name, path in found.items() if path.is_file()}
        return Site(files, frozenset(found.keys() - files.keys()))

    def answer(self, link):
        folder = link[1:] if link.endswith("/") else link[1:] + "/"
        indexes = [folder + "index" + ending for ending in [".html", ".htm", ".shtml"]]
        return next((name for name in [link[1:], *indexes] if name in self.files), None)

    def broken_links(self):
        return {
            (page, link)
            for page, contents in self.files.items()
            for link in links_in(page, contents)
            if not self.answer(link)
        }

    def check(self):
        broken = self.broken_links()
        return Outcome(1 if broken else 0, sorted(link_lines(broken)))

    def apply(self, change):
        """Returns the outcome, and the site afterward."""
        return self.move(change) if isinstance(change, Move) else self.submit(change)

    def submit(self, bundle):
        added, removed = bundle.added, {unquote(line) for line in bundle.removals}
        folders = {folder for name in added for folder in folders_above(name)}
        kept = {name: contents for name, contents in self.files.items() if name not in removed}
        after = Site(kept | added, self.folders | folders)

        excused = {(page, link) for page, link in self.broken_links() if page not in added}
        problems = (
            link_lines(after.broken_links() - excused)
            + lines("{}: there's no such file to withdraw", removed - self.files.keys())
            + lines("{}: only a plain file can be replaced", added.keys() & self.folders)
            + lines("{}: the bundle needs a folder here", folders & self.files.keys())
        )
        if problems:
            return Outcome(1, sorted(problems)), self
        done = lines("published {}", added) + lines("withdrew {}", removed)
        return Outcome(0, sorted(done)), after

    def move(self, move):
        old, new = unquote(move.old), unquote(move.new)
        moved = {name: new + name[len(old) :] for name in self.files if is_at(name, old)}
        folders = {folder for name in moved.values() for folder in folders_above(name)}
        final = {name: moved.get(name, name) for name in self.files}
        forwarding = {
            name: FORWARDING_PAGE.replace("PATH", quote("/" + moved[name])).encode()
            for name in moved
            if move.forwards and name.lower().endswith((".html", ".htm", ".shtml"))
        }
        renamed = Site(dict.fromkeys(final.values()) | forwarding, self.folders | folders)

        files, stuck = {}, set()
        for name in self.files:
            files[final[name]], stuck_links = relink(name, self, renamed, final)
            stuck |= {(name, link) for link in stuck_links}

        taken = {*moved.values()} & {*self.files, *self.folders} | folders & self.files.keys()
        problems = (
            link_lines(stuck)
            + lines("{}: there's no such file to move", [] if moved else [old])
            + lines("{}: something is already there", taken)
        )
        if problems:
            return Outcome(1, sorted(problems)), self
        updated = [final[name] for name in self.files if files[final[name]] != self.files[name]]
        done = lines("moved {}", map(" -> ".join, moved.items())) + lines("updated {}", updated)
        done += lines("forwarded {}", forwarding)
        return Outcome(0, sorted(done)), Site(files | forwarding, renamed.folders)


def is_server_page(name):
    return name.lower().endswith(SERVER_PAGES)


def is_at(name, place):
    return name == place or place in folders_above(name)


# What comes before an address, which may be inside a comment.
OPENING = rb"""<!-- <|/\* url|<base href="|(?:href|src)="|url\('|@import '|(?:virtual|file)=["']"""
OPENING += rb'|content="0; url='
ADDRESS = re.compile(rb"""(%s)((?:https?:)?//[^/"'?#]*)?([^"'?#]*)""" % OPENING)


class Address(NamedTuple):
    match: re.Match  # its groups are the opening, the host and the path
    base: str
    link: str  # or None, if it's on another site


def addresses_in(page, contents):
    if not page.lower().endswith(PAGES):
        return

    own = base = f"https://{HOST}/{quote(page)}"
    for match in ADDRESS.finditer(contents):
        opening, is_include = match[1], match[1].startswith((b"virtual", b"file"))
        written = contents[match.end(1) : match.end()].decode(charset_of(contents), "replace")
        is_comment = opening.startswith((b"<!--", b"/*")) or is_include and not is_server_page(page)
        if opening.startswith(b"<base"):
            base = urljoin(own, written)
        elif not is_comment:
            start = own if is_include else base
            url = urlsplit(urljoin(start, written))
            yield Address(match, start, unquote(url.path) if url.hostname == HOST else None)


def relink(page, before, after, final):
    """Returns the page's new contents, and the links that can't be rewritten."""
    contents = before.files[page]
    links = [address.link for address in addresses_in(page, contents)]
    goals = [final.get(link and before.answer(link)) for link in links]
    while True:
        addresses = zip(addresses_in(final[page], contents), links, goals)
        wrong = [each for each in addresses if each[2] and after.answer(each[0].link) != each[2]]
        stuck = {link for address, link, _ in wrong if address.match[1].startswith(b"file")}
        if stuck or not wrong:
            return contents, stuck

        for address, link, goal in reversed(wrong):
            folder = "/" + goal[: goal.rfind("/") + 1]
            names_folder = link[1:] not in before.files and after.answer(folder) == goal
            path = new_path(address, folder if names_folder else "/" + goal)
            start, end = address.match.span(3)
            contents = contents[:start] + quote(path).encode() + contents[end:]


def new_path(address, target):
    if address.match[2] or address.match[3].startswith(b"/"):
        return target
    folder, file = posixpath.split(target)
    start = posixpath.dirname(unquote(urlsplit(address.base).path))
    way = posixpath.relpath(folder, start)
    return file if way == "." and file else f"{way}/{file}"


def lines(form, names):
    return [form.format(name).replace("%", "%25") for name in names]


def link_lines(broken):
    return lines("{}", [f"{page} -> {link}" for page, link in broken])


def folders_above(name):
    return [str(folder) for folder in PurePosixPath(name).parents][:-1]


@cache
def links_in(page, contents):
    """Returns the decoded paths of the page's local links."""
    if not page.lower().endswith(PAGES):
        return set()

    found, text = Addresses(), decode(contents)
    if page.endswith(".css"):
        found.add_css(text)
    else:
        found.feed(as_sent(text) if is_server_page(page) else text)

    base = urljoin(f"https://{HOST}/{quote(page)}", found.base)
    urls = [urlsplit(urljoin(base, address)) for address in found.addresses]
    if is_server_page(page):
        includes = re.findall(r"""<!--#include (?:virtual|file)=["']([^$]*?)["'] -->""", text)
        urls += [urlsplit(urljoin(f"https://{HOST}/{quote(page)}", address)) for address in includes]
    return {unquote(url.path) for url in urls if url.hostname == HOST}


def as_sent(text):
    """Takes every branch, and fills in an address with another site's."""
    return re.sub("<!--#.*?-->", "", text.replace('<!--#echo var="root" -->', "//other.example/"))


def decode(contents):
    return contents.decode(charset_of(contents), "replace")


def charset_of(contents):
    if b"tis-620" in contents:
        return "cp874"
    is_valid = contents.decode("utf-8", "replace").encode() == contents
    is_utf8 = is_valid or b"charset=utf-8" in contents or is_mostly_thai_utf8(contents)
    return "utf-8" if is_utf8 else "cp874"


def is_mostly_thai_utf8(contents):
    thai = re.findall("[\u0e00-\u0e7f]", contents.decode("utf-8", "replace"))
    return len("".join(thai).encode()) > sum(byte > 127 for byte in contents) / 2


class Addresses(HTMLParser):
    def __init__(self):
        super().__init__()
        self.addresses, self.base = [], ""

    def add_css(self, css):
        self.addresses += re.findall(r"(?:url\(|@import )'(.*?)'", re.sub(r"/\*.*?\*/", "", css))

    def handle_starttag(self, tag, attributes):
        for name, value in attributes:
            if tag == "base":
                self.base = value
            elif name in ["href", "src"]:
                self.addresses.append(value)
            elif tag == "meta" and name == "content":
                self.addresses.append(value.removeprefix("0; url="))
            elif name == "style":
                self.add_css(value)

    def handle_data(self, data):
        if self.cdata_elem == "style":
            self.add_css(data)
