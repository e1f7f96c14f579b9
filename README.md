# Publish Without Broken Links

`publish` is a Linux command that lets departments change one static site at the same time. It
installs a bundle of additions and removals, targets first, or refuses it and lists the pages that
it would break. Unrelated bundles go ahead together, and related ones take turns. It also
moves a file or a folder, rewrites the links to it, and can leave forwarding pages behind.

## Running it
Build it with `stet build -o tmp/publish`, and put that file on your PATH.

    publish submit SITE BUNDLE   # install a bundle, or refuse it
    publish move SITE OLD NEW    # move a file or a folder, and take its links along
    publish check SITE           # finish any interrupted bundle or move, and list the broken links

A bundle is a folder with either or both of these:
- `add/` has the files to publish or replace, laid out as on the site.
- `remove.txt` has the files to withdraw, one to a line, plain or percent-encoded, in UTF-8.

In an empty folder:

```console
$ mkdir -p site news/add tidy
$ echo form > news/add/ก.pdf
$ echo '<a href="%E0%B8%81.pdf">แบบฟอร์ม</a>' > news/add/index.html
$ publish submit site news
published ก.pdf
published index.html
$ echo ก.pdf > tidy/remove.txt
$ publish submit site tidy
index.html -> /ก.pdf
publish: refused: the bundle would break 1 page
$ echo index.html >> tidy/remove.txt
$ publish submit site tidy
withdrew index.html
withdrew ก.pdf
```

Each command waits for as long as a related run takes, unless you add a limit such as `--wait 30s`.
A move has the same exit codes as a bundle.

| Exit code | Meaning |
|-|-|
| 0 | Done, and safely on the disk. |
| 1 | The bundle was refused, or `check` found broken links. |
| 2 | A bad command line, site or bundle, or a file error. None of the bundle was installed. |
| 3 | `--wait` ran out. None of the bundle was installed. |
| 4 | The bundle was accepted, and then the disk failed. The next run finishes it. |
| 5 | The disk failed as the bundle was being accepted. The next run installs all of it or none. |
| 101 | The report couldn't be written, or the program crashed. The bundle may have been installed. |

## Moving files
OLD and NEW are spelled like lines of remove.txt. If OLD is a folder, each file below it goes to the
same place below NEW, which may exist already. Emptied folders stay. Moved files and folders keep
their permissions, but a folder that's already there keeps its own.

```console
$ mkdir -p ministry/news
$ echo '<a href="news">news</a>' > ministry/index.html
$ echo '<a href="../index.html">home</a>' > ministry/news/index.html
$ publish move ministry news 2570/news
moved news/index.html -> 2570/news/index.html
updated 2570/news/index.html
updated index.html
$ cat ministry/index.html
<a href="2570/news/">news</a>
```

Every working link leads to the same file afterward. A link to a folder leads to the first that
exists of index.html, index.htm and index.shtml.
- An address that will still be right is left alone, and so are one that was broken and `<base>`.
- In any other, only the path is replaced. A path from the top stays one, and a relative path
  becomes the shortest from its base. All but ASCII letters, digits and `-._~/` are percent-encoded.
- A link to a folder then names the file's folder, with a slash, if that leads to the file.
  Otherwise it names the file.

A refused move changes nothing, and lists all of its reasons:

| Line | Reason |
|-|-|
| `PAGE -> /link` | The link needs rewriting, and is an include by `file=`, or in a page that can't be edited in place. |
| `OLD: there's no such file to move` | OLD is missing, or is a folder without files. |
| `NAME: something is already there` | A file's new name is taken, or a needed folder's name is taken by something else. |
| `NAME: only plain files can be moved` | There's a symbolic link or the like at or below OLD. |

A page in UTF-16 can't be edited in place. Nor can one in ISO-2022-JP, Shift_JIS, Big5, GBK, GB18030
or EUC-KR, if any of its other characters is spelled with an ASCII byte, as many are. UTF-8, TIS-620
and all other charsets can be, even if they're damaged. NOTES.md has one rare exception.

It's an error if either name is the site's top or one that a bundle couldn't use, if they're the
same or one is inside the other, or if a new extension would change how a file's links are read.

## Forwarding old addresses
Bookmarks, QR codes and search engines keep a page's old address. With `--forward`, each moved file
that ends in .html, .htm or .shtml, in any case, leaves a forwarding page under its old name, with the
permissions that it had. Other files leave nothing. The site's own links are still rewritten, so that
none of those that worked goes through a forwarding page.

```console
$ mkdir office
$ echo notice > office/a.html
$ publish move office a.html 2570/ก.html --forward
moved a.html -> 2570/ก.html
forwarded a.html
$ cat office/a.html
<!DOCTYPE html><meta charset="utf-8"><meta http-equiv="refresh" content="0; url=/2570/%E0%B8%81.html"><a href="/2570/%E0%B8%81.html">This page has moved.</a>
```

From then on it's a page like any other, and a later move rewrites its links. So withdraw it along
with the page that it leads to, or before you move that page back.

An included file with one of those extensions leaves one too. An include that the move can't see,
such as one with a `$`, then puts the redirect into its own page, so mend those first.

## Setting up a site
- `SITE` has to be the folder that the web server serves as `/`. If a folder above its real
  location holds a `.publish` folder, each command exits with 2, names that outer site and writes
  nothing. A site is recognized only once a command has run on it and made `.publish/`, so begin
  with `publish check SITE`. Until then, a department's folder would be taken for the whole site.
  If you ran a command on the wrong folder, remove the `.publish/` that it made there.
- A command keeps to the folder that `SITE` named when it began, even if that folder is then renamed,
  or `SITE` is a symbolic link that's pointed elsewhere.
- If pages link to the site by its full address, list its host names in `SITE/.publish/hosts`, one
  to a line. Otherwise those links count as another site's, and aren't protected.
- Have pages name their charset, which is always believed. A page that names none and isn't valid
  UTF-8 is still read as UTF-8 if more than half of its bytes above 127 belong to well-formed UTF-8
  Thai characters, and otherwise as TIS-620. That's a guess. It's wrong for a damaged UTF-8 page
  with little Thai, and for part of a page that mixes the two. Plain Thai links that are misread
  aren't protected, and `check` lists them as broken. Keep directives out of the `<meta>` tag that
  names the charset, or it may be missed.
- Have the web server deny `/.publish/`, which also holds the locks and the bundles in progress.
- Every department has to be able to read the whole site and to write in `.publish/`. With separate
  accounts, use a shared group and folders of mode 2775, or a default ACL. That goes for `check`
  too, which makes lock files.
- A change exits with 2 and names the file if it would withdraw, replace, move or update one that you
  may not delete, such as another's in a sticky folder, or one under `chattr +i`. That's asked just
  before the change is accepted. If you lose the right after that, it exits with 4 and holds up
  related changes, until the right is restored or someone who has it runs `check`.
- Keep a site in one group. A new file takes the group of a file made in `.publish/`, so in a folder
  that's closed to all but another group, the web server may be unable to read it.
- Whatever the umask, a new folder gets the read, write and execute bits of the folder that holds
  it, and a new file gets that folder's read and write bits. So do `.publish/` and its locks.
  Existing folders and replaced files keep their permissions, so use `chmod` on any that are already
  too private, including a `.publish/` that you made by hand.
- Keep the site on one local file system, and run `publish check` at boot.
- Leave `.publish/drafts/` to the program. An interrupted bundle is finished from there.
- Have everyone upgrade together. This version finishes an older one's bundles, but a version without
  `move` takes this one's plans for damaged, and exits with 2 for as long as one is in progress.

## What's protected
A file that ends in .inc or .ssi, in any case, is read just as a .shtml page is, whether or not
anything includes it. In those three kinds of page, the address in `<!--#include virtual="…" -->` or
`<!--#include file="…" -->` is a link, unless it has a `$`. `<base>` doesn't apply to it, and in other
pages it's only a comment. A link to a folder needs its index.html, index.htm or index.shtml.
NOTES.md lists the other links.

In those pages a directive runs from `<!--#` to the next `-->`, and nothing in it ends a tag or a
quoted value. A move changes nothing in it but an include's path. The links in every branch of an
`#if` count, and so do an address with a directive in its query or fragment, and an include inside
any address.

These are outside the program's protection, so a withdrawal or a move can break them:
- Links to or through a symbolic link.
- Links to a folder whose index has any other name, such as index.php.
- Links in places that aren't searched: scripts, PDFs, PHP, `srcdoc`, form actions, `<param>`, and
  attributes such as `data-src` or an SVG's `fill`.
- Links in an included file whose extension isn't a page's, such as menu.txt. It isn't searched, so
  rename it to menu.inc by hand, and mend its includes.
- An address with a directive before its query or fragment, such as `<!--#echo var="root" -->/a.pdf`.
  It's neither checked nor rewritten, and such a `<base>` is ignored.
- All but the first, if the branches of an `#if` give one tag the same attribute twice. Give each
  branch a whole tag instead.
- Links that an earlier branch hides, since branches are read one after the other. That takes a branch
  that leaves a script, an iframe or a comment open, or closes a tag that began before the `#if`.
- Links that depend on the web server's rewrites, or on which page includes them. An included file
  is read as a page of its own, at its own address.

So in included files, write paths from the top, such as `/logo.png`. A move rewrites their relative
links from the included file's own address, but a browser follows them from the page that includes it.

## Known limits
Links:
- A `<base>` in an included file isn't applied to the page that includes it, so a move or a withdrawal
  can break that page's relative links. A page's own `<base>` is applied even to links before it.
- If a page's `<base>` names the page itself, its `#top` breaks when it moves.
- After an `<svg>` that isn't closed, a script is read as markup, which can refuse a page or hide a link.
- `#fsize`, `#flastmod`, `og:image`, `<noframes>`, `<!--[if IE]>` and pages behind a symbolic link
  aren't searched.
- An include is read as an address, so a file whose name is in TIS-620 or has a `%` can be missed.
- A later bundle can include a forwarding page, and a rewritten link to a folder can meet an index
  file that's a symbolic link.
- A slip in the list of hosts, such as a comma or a `*`, is silent, and leaves those links unprotected.

Waiting:
- Moving a folder of 100,000 files takes minutes.
- A bundle finishes an unrelated interrupted one first, which can take a minute whatever `--wait` says.
- `--wait 0s` sometimes runs out when only unrelated bundles are running.

Files:
- A bundle that's edited while it waits goes in with its earlier pages and its later other files.
- An edit by hand to a file whose move was interrupted is lost when the move is finished.
- Hidden files in `add/`, such as `.git/config`, are published.
- A slash at the end of NEW is dropped, so moving f.pdf to `docs/` makes a file named `docs`.
- A space that begins a name is printed as it is, but needs `%20` in remove.txt.

Permissions:
- A moved, replaced or updated file changes owner, unless root does it.
- A published file doesn't get its own folder's default ACL, and a moved folder that had none gains
  its new parent's.
- An updated page loses its set-ID bits, and a disk error can leave a moved file with mode 600.

## How it works
A bundle takes exclusive locks on the files that it changes, and shared locks on their folders and
on whatever they link to, before the change or after it. Each is a kernel lock on one byte, which a
hash of the decoded name chooses, and they're taken in ascending order. The bundle is then judged
against the files themselves, so a removal reads every page, which takes about 2 s for 50,000. An
accepted bundle is copied to `.publish/`, its plan is saved, and its files are renamed into place.

A move is a bundle that adds copies under the new names and the rewritten pages, and withdraws the
old names or replaces them with forwarding pages. It reads every page to find out what to lock, again
once it has those locks, and a third time to judge any withdrawals. It also locks OLD, and the folders
that it makes for OLD's. The disk needs room for the copies. Rewriting all of 40,000 pages of 15 KB
takes about 20 s and 1 GB of memory.

## What's proved, and what's tested
The proofs cover only the links that the program finds. They suppose that it reads the bundle and the
site correctly, which is only tested.

Judging is proved:
- A bundle is installed only if it breaks no link in the whole site, though only a part is read.
- A bundle's refusal has every link that it would break, and no other. A bundle that breaks none is
  refused only for a name that doesn't fit the site. Finding those names is only tested.
- A link counts as working just if it names a file, or a folder that has index.html, index.htm or
  index.shtml.
- A refused bundle never reaches the code that installs, and judging it only reads. Taking its turn
  can still make lock files, and finish another bundle that was interrupted.

Locking is proved:
- A bundle is installed only once it has exclusive locks on the files that it changes. It also has
  shared locks on their folders, on what they link to before and after, and on any file that could
  stand in for one that it withdraws, as index.htm can for index.html.
- Those locks conflict only if one bundle changes a name that the other needs. That a run takes no
  other locks, and keeps its own to the end, is only tested. A move does take a few more.
- Every run takes its locks in the same order, and goes on only once it has them all.
- Two bundles whose locks don't conflict can't alter each other's verdict. If both are accepted,
  together they break no link.
- Paths whose escapes are well formed and decode to the same bytes give the same name to lock. So do
  a plain name that has no `%` and its percent-encoded spelling.

Installing is proved:
- A bundle's plan, the list of what to put in and take out, has just its additions and removals. That
  sorting them loses none is checked on every call.
- A bundle or a move is accepted only once each of its files has passed the check that you may delete
  it. That the check gives the kernel's answer is only tested.
- Carrying out a plan moves in and withdraws only its files. Nothing is withdrawn until each
  addition's name is on the site, and the plan is kept until the last withdrawal. That a replaced
  file has its new version by then is only tested.
- `submit` and `move` succeed only once the whole plan has been carried out.
- A bundle isn't judged while an interrupted one that the program has found is in its way.

A move is turned into a bundle, and only parts of that are proved:
- The bundle is judged and installed like any other. A refused move never reaches the code that
  installs.
- It's installed only if it was worked out while holding every lock that it needs.
- A link leads to the file that it names, or else to the first index file that exists.
- When a page's links are rewritten, each that worked leads to the same file afterward. That's checked
  on every call, by reading the page as it will be.
- Without `--forward`, the bundle withdraws each moved file's old name. With it, an HTML page's old
  name gets a new file instead.
- The plan puts the files that are marked as forwarding pages after its other additions.

These are only tested:
- That a move finds every file to move, and publishes each under its new name.
- That it puts every page through the check above, and is refused if one fails, but never needlessly.
- That it changes nothing in a page but its links' paths, and how it spells the new ones.
- Which files get forwarding pages, and that those really go in last.
- What a forwarding page holds, and that it leads to the moved page.
- That a move and the changes that race with it act as if they had come one at a time.
- Reading a bundle, listing the site, and finding a page's links and where they lead. That includes
  which files are pages, and how directives are read.
- That a folder inside a known site is turned away, with nothing written.
- That a command keeps to one folder when `SITE` is switched.
- What's printed, the exit codes, and the list that `check` gives.
- That each file gets the right contents, and the order among the additions and among the removals.
- That files and folders get the right permissions, under any umask and after a crash.
- That making and clearing a bundle's copies touches nothing outside `.publish/`.
- That a name's lock is the same byte of the same file in every run, and keeps other runs out. So
  is that unrelated bundles don't wait, and that runs don't deadlock.
- Saving and finding plans, and recovery from a kill or from a simulated power cut or failing disk.

Three scripts compare the built program with a separate model, test/model.py. test/histories.py
checks each line that it prints to standard output and each file, on sites with old broken links,
style sheets, `<base>`, includes and other directives, full addresses, TIS-620 and damaged UTF-8.
test/moves.py does the same for moves, with and without `--forward`. test/departments.py races and
kills real processes under mixed umasks, and checks that their reports and the site are those of the
bundles and moves taken one at a time.

test/forbidden.py checks that a change is accepted just if a shell could make it, under various
owners, modes and attributes. It needs root, and plays a department by dropping root's capabilities.
Departments with separate accounts haven't been tried, and nor has a real web server.
