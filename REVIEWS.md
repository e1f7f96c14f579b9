# Reviews

## 2027-01-07: independent review

### What was tried
- About 60 odd pages, against the rules for HTML, XML, CSS and URLs, and pages of up to 50 MB.
- Names that aren't UTF-8, have control characters or are very long; links, pipes and a growing file
  in a bundle; a site inside a site; full and closed output; limits on file size and open files.
- A site of 40,000 pages, and 4,650 unrelated bundles from eight processes with `--wait 0s`. None of
  those waited or failed.
- Each gap that README.md, NOTES.md or the last session named, apart from separate accounts, which
  couldn't be tried here.

No bug was found in locking, judging or recovery. Those below were all in reading input.

### Bugs, worst first
All are fixed. In the first five, withdrawing the link's target had to be refused, and went ahead.
1. `.publish/hosts` has กระทรวง.ไทย, and a page links by that host's `xn--` spelling, or the reverse.
   An entry with `HTTPS://` in capitals, or with a path, matched nothing either.
2. A style sheet begins `@charset "UTF-8";`, and has a Thai `url()` and a comment in TIS-620.
3. An SVG has the link after `<foreignObject><textarea/>`, as `ns1:href`, or in
   `<?xml-stylesheet?>`. Or XHTML has `url(&quot;a.png&quot;)` in a `<style>`.
4. A meta refresh has `content="0; 2570.html"` or `"0; ../a.html"`.
5. A style has `<!--@import "a.css"`, or an `image-set()` whose first `url()` closes on a later line.
6. remove.txt has `..%2Fa`. That should be an error, as `../a` is, but it withdrew `a`. And a page
   that links to `a.pdf%2F` was published, though one that links to `a.pdf/` is refused.
7. A bundle has a name of 70 bytes in TIS-620. It fits, but was turned away as over 255 bytes.

### For the owner to decide
The owner has since settled all of these, and README.md and NOTES.md say what holds now.

Each was seen, and left as it was. In the first five, a withdrawal exits with 0 and breaks a link.
1. **A folder inside the site.** index.html links to dept/f.pdf, and `publish submit site/dept b`
   withdraws it. A command that sets a site up would let the program refuse any other folder, but
   existing sites would have to run it once.
2. **Pages whose charset is missing or wrong.** A UTF-8 page that names none and has one letter cut
   short is read as TIS-620, and so is one that wrongly says it's TIS-620. Its plain Thai links are
   garbled, and count as broken already. `check` does list them. If the web server sends a charset,
   a setting for it would settle this.
3. **Links that aren't searched for:** server-side includes, form actions, `srcdoc`, PHP, `<param>`,
   `data-src`, an SVG's `fill="url(a.svg#g)"`, and `href="#x"` under a `<base>`. A `<base>` inside a
   `<template>` is wrongly obeyed, too. Searching more places would also refuse more bundles, since
   some of those addresses aren't files.
4. **Other index files.** news/index.shtml can be withdrawn while a page links to `news/`. The names
   could be a setting.
5. **Symbolic links.** With index.html as a link to home.html, home.html can be withdrawn while a
   page links to `/`. Following them would mean locking both names.
6. **A draft that's deleted by hand** after a crash. If it was to replace a page, the next run keeps
   the old page and still makes the removals, which can break it. A checksum in the plan would let
   that run stop.
7. **Waiting out of turn.** While eight processes kept publishing pages that link to `/`, a new
   index.html got no turn in 5 s. With two, it went in at once. A queue would mend that, but bundles
   would then wait behind one that's only waiting.
8. **Permissions.** Under umask 077, new files and folders are published so that only their owner
   can read them, and the lock files are as private. They could follow the site's folder instead.
