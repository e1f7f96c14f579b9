# Publish Without Broken Links

`publish` is a Linux command that lets several departments change one static website at the same
time without breaking its links. A department submits a bundle of files to add and to withdraw. The
program either installs the whole bundle, or refuses it and lists the pages that it would break.
Unrelated bundles go ahead together, and related ones take turns.

## Publishing a bundle
Build the program with `stet build -o tmp/publish`, and put that file on your PATH.

A bundle is a folder. Its `add/` holds the files to publish or replace, laid out as on the site. Its
`remove.txt` lists the files to withdraw, one to a line, plain or percent-encoded, in UTF-8. Either
may be left out. You can try this in an empty folder:

```console
$ mkdir -p site news/add tidy
$ echo form > news/add/ก.pdf
$ echo '<a href="%E0%B8%81.pdf">แบบฟอร์ม</a>' > news/add/index.html
$ publish submit site news
published ก.pdf
published index.html
$ echo ก.pdf > tidy/remove.txt
$ publish submit site tidy
index.html -> /ก.pdf
publish: refused: the bundle would break 1 page
$ echo index.html >> tidy/remove.txt
$ publish submit site tidy
withdrew index.html
withdrew ก.pdf
```

There are two other commands. `publish check SITE` finishes any interrupted work, and lists the
site's broken links. `publish move SITE OLD NEW` moves a file or a folder, and rewrites the links to
and from it. With `--forward`, each moved HTML page also leaves a page that sends visitors on to its
new address.

```console
$ mkdir -p ministry/news
$ echo '<a href="news">news</a>' > ministry/index.html
$ echo notice > ministry/news/index.html
$ publish move ministry news 2570/news --forward
moved news/index.html -> 2570/news/index.html
updated index.html
forwarded news/index.html
$ cat ministry/index.html
<a href="2570/news/">news</a>
```

Each command waits for as long as a related run takes, unless you add a limit such as `--wait 30s`.
Below, a *change* is a bundle or a move. NOTES.md has the detailed rules for both.

| Exit code | Meaning |
|-|-|
| 0 | The work is done, and safely on the disk. |
| 1 | The change was refused, or `check` found broken links. |
| 2 | The command line, site or bundle is bad, or there was a file error. None of the change was installed. |
| 3 | `--wait` ran out. None of the change was installed. |
| 4 | The change was accepted, and then the disk failed. The next run finishes it. |
| 5 | The disk failed as the change was being accepted. The next run installs all of it or none. |
| 101 | The report couldn't be written, or the program crashed. The change may have been installed. |

## Setting up a real site
1. Run `publish check SITE` on the folder that the web server serves as `/`, now and at each boot. It
   makes `SITE/.publish/`, which holds the locks and the changes in progress.
2. Have the web server deny `/.publish/`.
3. If pages link to the site by its full address, list its host names in `SITE/.publish/hosts`, one
   to a line.
4. Let everyone who runs any command read the whole site and write in `.publish/`. With separate
   accounts, use one shared group and folders of mode 2775, or a default ACL. New files take their
   folder's permissions, so use `chmod` on any folder that's already too private.

## Limits
### These can break a link or lose an edit
Some edits can be lost:
- If you edit a file by hand after its move was interrupted, finishing the move loses your edit.
- A bundle that's edited while it waits goes in with its earlier pages and its later other files.

A withdrawal or a move can break any link that the program doesn't find:
- It doesn't search scripts, PDFs, PHP, `srcdoc`, form actions, `<param>`, `<noframes>`,
  `<!--[if IE]>`, `og:image`, `#fsize`, `#flastmod`, or attributes such as `data-src` and `fill`.
- It takes a full address for another site's unless the host is listed. A slip in that list, such as
  a comma or a `*`, is silent.
- It doesn't know the web server's rewrites, or any index file but index.html, index.htm and
  index.shtml.
- It doesn't protect links to or through a symbolic link, or search the pages behind one. A rewritten
  link to a folder can also meet an index file that's a symbolic link.
- It believes a page that names its charset, and otherwise guesses between UTF-8 and TIS-620. The
  guess is wrong for a damaged UTF-8 page with little Thai, and for part of a page that mixes the two.
  `check` lists the misread links as broken. A directive inside the `<meta>` tag can hide the charset.
- After an `<svg>` that isn't closed, it reads a script as markup, which can hide a link or refuse a
  page. It also doesn't take a form feed for a space in a `srcset` or a directive.
- It applies a page's `<base>` even to the links before it. If a `<base>` names the page itself, the
  page's `#top` breaks when it moves.

Server-side includes and other directives have more gaps:
- An included file is read as a page of its own, at its own address, though a browser follows its
  relative links from the page that includes it. So write its paths from the top, as in `/logo.png`.
  Its `<base>` isn't applied to the including page either.
- An included file such as menu.txt isn't searched. Rename it to menu.inc by hand, and mend its
  includes.
- An include with a `$` isn't seen, and one can be missed if its file's name is in TIS-620 or has a
  `%`. After a move with `--forward`, such an include puts the redirect into its own page, so mend
  those first. A later bundle can include a forwarding page too.
- An address with a directive before its query or fragment, such as `<!--#echo var="root" -->/a.pdf`,
  is neither checked nor rewritten, and such a `<base>` is ignored.
- The branches of an `#if` are read one after the other, so each has to close just what it opens. One
  that leaves a script, an iframe or a comment open, or closes a tag from before the `#if`, can hide
  later links. If the branches give one tag the same attribute twice, only the first counts.

Mistakes in running the site can break links too:
- Until a command has made `.publish/` at the site's top, a department's folder can be taken for the
  whole site. If that happens, remove the `.publish/` that was made there.
- A file that's deleted by hand from `.publish/drafts/` can go unnoticed. If it was to replace a
  page, the old page stays.

### Files
- Hidden files in `add/`, such as `.git/config`, are published.
- A slash at the end of NEW is dropped, so moving f.pdf to `docs/` makes a file named `docs`.
- A space that begins a name is printed as it is, but needs `%20` in remove.txt.
- A move is refused if it would have to rewrite an include by `file=`, or a page in UTF-16. The same
  goes for a page in ISO-2022-JP, Shift_JIS, Big5, GBK, GB18030 or EUC-KR that spells another character
  with an ASCII byte, and for a rewrite that would change the guess at a charset and garble a host.
- The site has to be on one local file system, with room for a copy of all that a change writes.
- Everyone has to upgrade together. This version finishes an older one's bundles, but a version
  without `move` exits with 2 while any of this one's changes is in progress.

### Permissions
- A moved, replaced or updated file changes owner, unless root does it.
- A new file takes the group of a file made in `.publish/`, so in another group's folder the web
  server may be unable to read it.
- A published file doesn't get its own folder's default ACL, and a moved folder that had none gains
  its new parent's.
- An updated page loses its set-ID bits, and a disk error can leave a moved file with mode 600.
- If you lose the right to make a change just after it's accepted, it exits with 4. It then holds up
  related changes until the right is restored, or someone who has it runs `check`.
- In a sticky folder that everyone can write, nobody can replace a file that has a second hard link,
  and even root may be unable to replace another user's. Either can still be withdrawn.

### Waiting and speed
- `check` holds up all changes while it runs.
- Waiting runs aren't served in order, so a stream of bundles that link to a file can keep one that
  changes or moves it waiting.
- A change finishes an unrelated interrupted one first, which can take a minute whatever `--wait` says.
- `--wait 0s` sometimes runs out when only unrelated bundles are running.
- A withdrawal reads every page, which takes about 2 s for 50,000. Rewriting 40,000 pages of 15 KB
  takes about 20 s and 1 GB of memory, and moving a folder of 100,000 files takes minutes.

## What's proved, and what's only tested
The proofs cover only the links that the program finds. They suppose that it reads the bundle and the
site correctly, which is only tested. These things are proved:
- A bundle is installed only if it breaks no link in the whole site. A link works just if it names a
  file, or a folder that has one of the three index files.
- A bundle's refusal has every link that it would break, and no other. One that breaks none is refused
  only for a name that doesn't fit the site. A refused change never reaches the code that installs.
- A bundle is installed only once it has exclusive locks on the files that it changes, and shared
  locks on what it relies on, such as their folders and their links' targets.
- Those locks conflict only if one bundle changes a name that the other needs, and every run takes its
  locks in the same order. Two accepted bundles whose locks don't conflict break no link together.
- A plain name that has no `%` and its percent-encoded spellings give the same name to lock.
- A bundle's plan, the list of what to put in and take out, has just its additions and removals. That
  sorting them loses none is checked on every call. The plan is accepted only once each file has
  passed the check that you may delete it.
- Nothing is withdrawn until each addition's name is on the site, and a change succeeds only once its
  whole plan has been carried out.
- A change isn't judged while an interrupted one that the program has found is in its way.
- A move is judged and installed as a bundle, and only if it was worked out while holding every lock
  that it needs. Each old name is withdrawn, except that with `--forward` an HTML page's gets a new
  file. The plan puts the files that are marked as forwarding pages after its other additions.

When a move rewrites a page, each link that worked leads to the same file afterward. That's checked on
every call, by reading the page as it will be.

These things are only tested:
- The program finds a page's links and where they lead, the names that don't fit, and the kernel's
  answer on what you may delete.
- A move finds every file and checks every page. It changes only their links' paths, is never refused
  needlessly, and leaves the right forwarding pages.
- Each file gets the right contents and permissions, and goes in or comes out in the right order.
- The kernel's locks keep other runs out to the end, unrelated changes don't wait, and changes that
  race act as if they had come one at a time.
- A change is recovered after a kill, or after a simulated power cut or failing disk.
- A command keeps to one site, and gives the right report and exit code.

Departments with separate accounts haven't been tried, and nor has a real web server.

## Working on it
Start at src/publishing.stet, which takes a change through its steps: lock, judge and install.
`stet prove --thorough` proves the claims, and `stet test --thorough --scripts` runs all the tests.
Those in src/scenes/ run the whole program on a simulated machine, with a file for each subject. The
scripts in test/ run the built program, and most compare it with a separate model, test/model.py.
test/forbidden.py needs root, and skips itself otherwise.
