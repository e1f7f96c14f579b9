# Reviews

## 2027-01-07: independent review

### What was tried
- About 60 odd pages, against the rules for HTML, XML, CSS and URLs, and pages of up to 50 MB.
- Names that aren't UTF-8, have control characters or are very long; links, pipes and a growing file
  in a bundle; a site inside a site; full and closed output; limits on file size and open files.
- A site of 40,000 pages, and 4,650 unrelated bundles from eight processes with `--wait 0s`. None of
  those waited or failed.
- Each gap that README.md, NOTES.md or the last session named, apart from separate accounts, which
  couldn't be tried here.

No bug was found in locking, judging or recovery. Those below were all in reading input.

### Bugs, worst first
All are fixed. In the first five, withdrawing the link's target had to be refused, and went ahead.
1. `.publish/hosts` has กระทรวง.ไทย, and a page links by that host's `xn--` spelling, or the reverse.
   An entry with `HTTPS://` in capitals, or with a path, matched nothing either.
2. A style sheet begins `@charset "UTF-8";`, and has a Thai `url()` and a comment in TIS-620.
3. An SVG has the link after `<foreignObject><textarea/>`, as `ns1:href`, or in
   `<?xml-stylesheet?>`. Or XHTML has `url(&quot;a.png&quot;)` in a `<style>`.
4. A meta refresh has `content="0; 2570.html"` or `"0; ../a.html"`.
5. A style has `<!--@import "a.css"`, or an `image-set()` whose first `url()` closes on a later line.
6. remove.txt has `..%2Fa`. That should be an error, as `../a` is, but it withdrew `a`. And a page
   that links to `a.pdf%2F` was published, though one that links to `a.pdf/` is refused.
7. A bundle has a name of 70 bytes in TIS-620. It fits, but was turned away as over 255 bytes.

### For the owner to decide
The owner has since settled all of these, and README.md and NOTES.md say what holds now.

Each was seen, and left as it was. In the first five, a withdrawal exits with 0 and breaks a link.
1. **A folder inside the site.** index.html links to dept/f.pdf, and `publish submit site/dept b`
   withdraws it. A command that sets a site up would let the program refuse any other folder, but
   existing sites would have to run it once.
2. **Pages whose charset is missing or wrong.** A UTF-8 page that names none and has one letter cut
   short is read as TIS-620, and so is one that wrongly says it's TIS-620. Its plain Thai links are
   garbled, and count as broken already. `check` does list them. If the web server sends a charset,
   a setting for it would settle this.
3. **Links that aren't searched for:** server-side includes, form actions, `srcdoc`, PHP, `<param>`,
   `data-src`, an SVG's `fill="url(a.svg#g)"`, and `href="#x"` under a `<base>`. A `<base>` inside a
   `<template>` is wrongly obeyed, too. Searching more places would also refuse more bundles, since
   some of those addresses aren't files.
4. **Other index files.** news/index.shtml can be withdrawn while a page links to `news/`. The names
   could be a setting.
5. **Symbolic links.** With index.html as a link to home.html, home.html can be withdrawn while a
   page links to `/`. Following them would mean locking both names.
6. **A draft that's deleted by hand** after a crash. If it was to replace a page, the next run keeps
   the old page and still makes the removals, which can break it. A checksum in the plan would let
   that run stop.
7. **Waiting out of turn.** While eight processes kept publishing pages that link to `/`, a new
   index.html got no turn in 5 s. With two, it went in at once. A queue would mend that, but bundles
   would then wait behind one that's only waiting.
8. **Permissions.** Under umask 077, new files and folders are published so that only their owner
   can read them, and the lock files are as private. They could follow the site's folder instead.

## 2027-01-07: review of moves, forwarding pages and includes

### What was tried
- About 60 odd sites: includes, `<base>`, charset labels, odd and very long names, ACLs, a site
  inside a site, and moves that are repeated, chained or undone.
- 30,000 moves over pages of random markup. None crashed, or changed a byte outside a link's path.
- A kill, and then a disk error, at each of a move's file calls, with and without `--forward`: about
  4,600 runs. Each left all of the old files or all of the new, as its exit code said.
- 300 races of two moves and three bundles over one folder. No edit was lost, and no link broken.
- Pages with 100,000 links to rewrite, which take under a second, and folders of 100,000 files.

No web server or browser was at hand, and separate accounts still couldn't be tried.

### Bugs, worst first
1 and 3 are fixed. README.md lists the others, and the questions below, as known limits.
1. **Links in an included file such as menu.inc aren't protected.** index.shtml has
   `<!--#include virtual="/menu.inc" -->`, and menu.inc has `<a href="/form.pdf">`. Withdrawing
   form.pdf has to be refused, and moving it has to rewrite that link: rule 1 counts includes, and
   README.md says that an included file is read as a page of its own. Both exit with 0 and leave the
   link broken. A new menu.inc that links to a missing file is published too. `check` lists nothing.
   NOTES.md's list of pages leaves such files out, but README.md gives no warning.
2. **A move breaks a working link under an included `<base>`.** h.html has `<base href="/">`, and
   a.shtml has `<!--#include virtual="/h.html" --><a href="news/f.pdf">`, which works. After
   `publish move site a.shtml news/a.shtml` it must still lead to news/f.pdf (rule 10), as it would if
   left alone. The move exits with 0 and rewrites it to `f.pdf`, which under that base is the missing
   /f.pdf. `check` lists nothing. Likewise, if news/a.shtml includes h.html and has `href="f.pdf"`,
   the top's f.pdf can be withdrawn. README.md only excludes the links in the included file.
3. **A page with a server-side `echo` in an address can't be published.** A bundle's a.shtml has
   `<a href="<!--#echo var="DOCUMENT_URI" -->?print=1">`, or `<img src="<!--#echo var='root' -->/a.pdf">`.
   It should go in: the server fills that address in, as it does an include with a `$`. It's refused
   with `a.shtml -> /<!--`, a link that no visitor is ever given.
4. **Moving a large folder takes minutes.** news/ has 50,000 one-line pages and a one-byte picture for
   each, 200 pages to a folder. `publish move site news archive --forward` should take seconds, since
   copying and syncing the site takes 3 s, and `check` about 1 s. It took 151 s. A plain move of
   25,000, 50,000 and 100,000 pictures took 7, 23 and 88 s. Unrelated bundles weren't held up.

### For the owner to decide
Each was seen, and exits with 0.
1. **A page that's its own base.** n/a.html has `<base href="/n/a.html">` and `<a href="#top">`. After
   moving n to m, the base is unchanged, as the ticket asks, so `#top` leads to the missing n/a.html.
2. **A forwarding page can be included.** After h.html is moved with `--forward`, a bundle that was
   prepared earlier and still includes /h.html is accepted, so its page sends visitors to the header.
3. **An include is read as an address, where a server takes its bytes.** A TIS-620 page includes a
   file whose name on the disk is in TIS-620 too, or a page has `file="a%20b.html"` for a file with
   just that name. `check` calls the include broken, and the file can be withdrawn.
4. **A slash at the end of NEW is dropped.** With no docs/ yet, `publish move site f.pdf docs/` makes a
   file named `docs`. `mv` refuses that.
5. **A department's default ACL is skipped.** If only hr/ has one that lets the web server read, a file
   that's made there by hand gets it, and a published one doesn't. And a moved folder that had no
   default ACL gains that of its new parent.
6. **A rewritten link can meet a symbolic link.** With d/index.html as one, moving x/index.htm to
   d/index.htm turns `x/` into `d/`, which a server answers with the symbolic link's file.
7. **Permissions can be lost.** A page of mode 2754 is 754 once a move has updated it. If the disk fails
   to set a copy's mode, the file is moved with mode 600, and the warning doesn't name it.
8. **A space that begins a name is printed as it is.** Pasting the printed ` a.pdf` into remove.txt
   withdraws `a.pdf` instead.

## 2027-01-07: review of waiting, shared folders and changes during a run

### What was tried
- Unrelated bundles with `--wait 0s` beside large ones that were running, just done or killed.
  Bundles of 50,000 pages in one chain of links, and a site map with 50,000 links.
- A bundle or a site that's replaced during a run, and SIGINT, SIGTERM or SIGHUP during 150 moves.
  After `check`, each of those moves was whole or never begun.
- About 90 odd pages, and odd spellings of remove.txt, the list of hosts and `--wait`.
- 60 moves over 131 pages of real manuals, with 11,892 links, against Python's HTML parser. Each link
  kept its file, and each refused withdrawal listed the right pages.
- Files and folders that belong to others. The program ran as root without the capabilities that
  override permissions, so the kernel checked them as it does for anyone.

Real separate accounts are still untried. No web server or browser was at hand, so bugs 1 and 6 rest
on how those are known to read a page.

### Bugs, worst first
1, 2 and 3 are fixed. README.md lists the others, and the questions below, as known limits.
1. **A server-side directive inside a tag hides the tag's link.** a.shtml marks its menu with
   `<a <!--#if expr="$DOCUMENT_URI = /a.shtml" -->class="on"<!--#endif --> href="/form.pdf">`, or has
   `<a title="<!--#echo var="t" -->" href="/form.pdf">`. Every visitor gets a plain link to /form.pdf,
   so withdrawing it has to be refused, and moving it has to rewrite the link (rules 1 and 10). Both
   exit with 0 and break it. The page is also published when form.pdf is missing. `check` lists nothing.
2. **A move loses a file if SITE is switched while it runs.** `cur` is a symbolic link to v1/, which has
   5,000 pages and an f.pdf that holds "one". v2/f.pdf holds "two". Start `publish move cur f.pdf g.pdf`,
   and 0.1 s later run `ln -sfn v2 cur`. The move should keep to one site, or fail. It exits with 0,
   v1/f.pdf is gone, and v1/g.pdf holds "two", so "one" is nowhere. The same happens if the site's folder
   is renamed and another takes its name while a move waits.
3. **A change that a sticky folder forbids is accepted, and blocks other departments.** hr/ has mode
   3775, and it and hr/a.html, which links to `/`, belong to someone else, so `rm hr/a.html` is denied.
   A bundle that withdraws hr/a.html should exit with 2 and change nothing, as it does if hr/ is 2755.
   It exits with 4. Then `check`, and a bundle that only replaces index.html, exit with 2 for all who
   can't remove that page. Once root runs `check`, as at boot, the page is withdrawn after all. Replacing
   or moving such a file gets stuck too, as does withdrawing one that has `chattr +i`.
4. **An unrelated bundle is held up by an interrupted one.** Move a folder of 50,000 pages, and kill the
   move once its plan is in `.publish/plans/`. Then submit just tax/x.html, which has no links, with
   `--wait 0s`. It should take its usual 0.01 s (rule 5). It took 50 s, since it finished the move before
   its own work. With 20,000 pages it took 7 s.
5. **`--wait` runs out when nothing related is running.** One process submits a bundle of 3,000 pages in
   hr/, and once that has exited, a bundle of just hr/p0.html with `--wait 0s`. Meanwhile three others
   keep submitting tax/x.html. No page has a link. The hr/ bundles should always go in (rule 5), and do
   when they're alone. The small one exited with 3, "gave up waiting", in 35 of 150 tries. With one other
   process, it did in 2 of 60.
6. **After an `<svg>` that isn't closed, a script is read as markup.** A page has
   `<div><svg><path d=""/></div>`, where a browser ends the picture at `</div>`. If
   `<script>s='<img src="'+u+'">';</script>` follows, the page should go in, but it's refused with
   `a.html -> /'+u+'`. If `<script>x="<!--"</script><a href="f.pdf">` follows, withdrawing f.pdf should
   be refused, but exits with 0. Both are right once `</svg>` is added.

### For the owner to decide
Each was seen, and exits with 0.
1. **A bundle that's edited while it waits goes in mixed.** Its pages are published as they were when
   it was submitted, and its other files as they are when its turn comes. So the first version of a
   notice went in with the second version of its PDF.
2. **An edit by hand after a crash is lost.** A move of n/ is killed, and someone then corrects n/5.pdf.
   The next run publishes the earlier copy and deletes the corrected file.
3. **A moved or replaced file changes owner.** If the web server reads a file of mode 660 as its owner,
   and isn't in the group, it's shut out with no warning. That goes for another department's page that
   a move only updates, too. README.md's advice covers only groups.
4. **More links aren't searched for:** `<!--#fsize virtual="/form.pdf" -->` and `#flastmod`, which a move
   leaves behind while it rewrites the link beside them; `og:image`; and those in `<noframes>` or
   `<!--[if lt IE 9]>`. Nor are links in pages behind a symbolic link, such as a department's folder
   that's kept elsewhere. README.md only excludes links to or through one.
5. **A `<base>` is applied to links that come before it.** With `<link rel=stylesheet href="s.css">` and
   then `<base href="/x/">`, s.css can be withdrawn, though a browser has asked for it by then. `check`
   does list /x/s.css as broken.
6. **A slip in the list of hosts is silent.** With `moi.example, www.moi.example`, `//moi.example` or
   `*.example` there, the targets of links to moi.example can be withdrawn.
7. **Hidden files in add/ are published,** such as `.git/config` and a Mac's `._a.html`, though those
   beside add/ are ignored.
