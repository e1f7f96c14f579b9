"""Draws small sites, bundles and moves. There are few names, so that they often meet."""
import posixpath
from urllib.parse import quote

from model import HOST, Bundle, Move, Site, folders_above, is_at, is_server_page

PAGES = ["index.html", "ข่าว/ก.html", "ข่าว/ข.html", "กอง/index.html", "กอง/index.htm"]
PAGES += ["กอง/index.shtml", "ข่าว/index.shtml", "เมนู.inc", "กอง/ท้าย.SSI"]
SHEETS = ["ก.css", "ข่าว/ข.css"]
FORMS = ["แบบ/ก.pdf", "แบบ/ข ค.pdf", "แบบ/50%25.pdf"]

# The last two can't both be on a site, since one is the other's folder.
NAMES = PAGES + SHEETS + FORMS + ["ใหม่", "ใหม่/ก.pdf"]

# A move is between two names in one of these lists.
PLACES = [
    [name for name in PAGES if not is_server_page(name)] + ["ข่าว/index.html", "ปี/2570/ก.htm"],
    [name for name in PAGES if is_server_page(name)] + ["ก.shtml"],
    SHEETS + ["แบบ/ก.css"],
    FORMS + ["ใหม่", "ใหม่/ก.pdf"],
    ["ข่าว", "กอง", "แบบ", "ใหม่", "ปี/2570", "กอง/ข่าว"],
]

CSS_LINKS = ["@import '{}';", "p {{ background: url('{}') }}", "/* url('{}') */"]
HTML_LINKS = [
    '<a href="{}">',
    '<a href="{}">',
    '<img src="{}">',
    '<link rel=stylesheet href="{}">',
    "<p style=\"background: url('{}')\">",
    "<style>@import '{}';</style>",
    '<!-- <a href="{}"> -->',
]
SERVER_LINKS = [
    '<a <!--#if expr="$A > 1" -->class="on"<!--#endif --> href="{}">',
    '<a title="<!--#echo var="t" -->" href="{}">',
    '<a href="{}#<!--#echo var="t" -->">',
    '<a href="<!--#echo var="root" -->{}">',
    '<img <!--#if expr="$A" -->alt=a <!--#else -->src="{}"<!--#endif -->>',
]
INCLUDES = ['<!--#include virtual="{}" -->', "<!--#include file='{}' -->"]


def random_site(dice):
    """Returns a site as a webmaster might have left it, so some of its links may be broken."""
    names = random_names(dice, dice.randint(0, len(NAMES)))
    folders = frozenset(folder for name in names for folder in folders_above(name))
    once_present = dice.choice([names, NAMES])
    return Site({name: random_file(dice, name, once_present) for name in names}, folders)


def random_bundle(dice, site):
    names = random_names(dice, dice.randint(1, 3))
    removed = [name for name in names if dice.random() < (0.5 if name in site.files else 0.05)]
    added = [name for name in names if name not in removed]
    present = sorted({*site.files, *added} - {*removed})
    files = {name: random_file(dice, name, present) for name in added}
    return Bundle(files, [spell(dice, name) for name in removed])


def random_move(dice, site, may_forward):
    def is_used(place):
        return any(is_at(name, place) for name in site.files)

    while True:
        old, new = dice.sample(dice.choice(PLACES), 2)
        is_likely = is_used(old) and new not in site.files
        if not is_at(old, new) and not is_at(new, old) and (is_likely or dice.random() < 0.1):
            return Move(spell(dice, old), spell(dice, new), may_forward and dice.random() < 0.7)


def random_names(dice, count):
    names = dice.sample(NAMES, count)
    return [name for name in names if not any(name in folders_above(other) for other in names)]


def random_file(dice, name, present):
    """Returns contents that no other file has, with links that mostly lead to `present`."""
    folder, text = "/" + posixpath.dirname(name), f"ฉบับ {dice.random()} "
    encoding = dice.choice(["utf-8", "utf-8", "tis-620"])
    if name in PAGES and dice.random() < 0.5:
        text = f"<meta charset={encoding}>{text}"
    if name in PAGES and dice.random() < 0.3:
        folder = dice.choice(["/", "/ข่าว/", "/แบบ/"])
        host = dice.choice(["", f"https://{HOST}", "https://other.example"])
        text += f'<base href="{host}{spell(dice, folder)}">'

    # Every page gets includes, which count only in one that the server reads.
    if name in PAGES and dice.random() < 0.5:
        target = dice.choice(present or NAMES)
        address = random_address(dice, "/" + posixpath.dirname(name), target)
        text += dice.choice(INCLUDES).format(address)

    # A form gets links too, which mustn't count.
    for _ in range(dice.randint(0, 3)):
        target = dice.choice(present if present and dice.random() < 0.85 else NAMES)
        markup = HTML_LINKS + SERVER_LINKS * is_server_page(name)
        form = dice.choice(CSS_LINKS if name in SHEETS else markup)
        text += form.format(random_address(dice, folder, target))
    headline = "ข่าว".encode(encoding)[:-1] if dice.random() < 0.3 else b""
    return text.encode(encoding) + headline


def random_address(dice, folder, target):
    path = "/" + target
    if "index." in target and dice.random() < 0.7:
        path = posixpath.dirname(path)

    hosts = [f"https://{HOST}", f"http://{HOST.upper()}", f"//{HOST}", "https://other.example"]
    if dice.random() < 0.3:
        address = dice.choice(hosts) + spell(dice, path)
    else:
        address = spell(dice, dice.choice([path, posixpath.relpath(path, folder)]))
    if not address.endswith("/") and dice.random() < (0.02 if path == "/" + target else 0.5):
        address += "/"
    return address + dice.choice(["", "", "?v=2", "#ก"])


def spell(dice, path):
    def spellings(letter):
        return ["%25"] if letter == "%" else [letter, letter, quote(letter), lower(quote(letter))]

    def lower(escape):
        return escape.lower() if escape.startswith("%") else escape

    return "".join(dice.choice(spellings(letter)) for letter in path)
