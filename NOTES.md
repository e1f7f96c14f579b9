# Notes

There are no open questions about the spec.

## Rules that must always hold
A change is a bundle or a move.

1. No completed change leaves a local link pointing at a missing file, even if other departments
   submit theirs at the same moment. That counts includes, links to a folder's index.shtml, and the
   links in .shtml, .inc and .ssi files.
2. A refused change alters nothing, and I'm told every page that it would have broken.
3. The percent-encoded and plain spellings of a filename are one file, with one lock.
4. Pages that link only to each other can be withdrawn together, but never while an outside page
   needs them.
5. My change doesn't wait for an unrelated one, and no two changes wait for each other forever.
6. A file is in place before the pages that link to it, and stays until they have gone.
7. A change that's cut off by a crash is either finished later or was never begun, and one that was
   reported as done stays done.
8. A command changes only one site, and uses only that site's files and its own bundle. If it's given
   a folder inside a known site, it changes nothing.
9. Who can read a published file never depends on the umask of whoever published it.
10. After a move, every link that worked leads to the same file, and nothing in any file has changed
    but those links' paths. A link that only reaches the file through a forwarding page doesn't count
    as leading to it.
11. A move never loses or undoes an edit that another department submits at the same moment.
12. After a move with `--forward`, a moved page's old address takes a visitor to that page in its new
    place.
13. A change that I'm not allowed to make is never left for someone else's run to finish.

## Other rules
### Pages and links
- Pages are files that end in .html, .htm, .shtml, .inc, .ssi, .xhtml, .svg or .css, in any case.
- Links are `href`, `xlink:href`, `src`, `srcset`, `imagesrcset`, `poster`, `background`, an
  object's `data`, a meta refresh, and CSS's `url()`, `@import` and `image-set()`.
- A link's query and fragment are ignored. An address that's only a fragment, such as `#top`, isn't a
  link, even in a page with a `<base>`.
- A link to a folder leads to the first that exists of index.html, index.htm and index.shtml.
- The first `<base>` applies that's neither in a `<template>` nor ignored for having a directive. Links
  in a template still count.
- SVG and XHTML are read as XML, so `xlink` may have any prefix, and `<?xml-stylesheet?>` is a link.
- A page that names no charset and isn't valid UTF-8 is still read as UTF-8 if more than half of its
  bytes above 127 belong to well-formed UTF-8 Thai characters. Otherwise it's TIS-620, which is always
  read as Windows-874.
- A host matches in any case, with escapes, and in its Thai or `xn--` spelling. Ports 80 and 443 are
  ignored. If the list of hosts has a whole address, only its host counts.
- Escapes are decoded once in links and in remove.txt, and never in the names of files on the disk.
  Names are then compared byte for byte, as a Linux web server does, with no Unicode normalization.
- Symbolic links aren't part of the site: a link to or through one is broken, and a bundle can't
  hold one. Nor are .publish/ and lost+found/ at its top.

### Directives
- Just .shtml, .inc and .ssi files have directives, whether or not anything includes them. One runs
  from `<!--#` to the next `-->`, and no part of it ends a tag, a quoted value, a comment, a script
  or a style.
- The `virtual` or `file` of an `#include` is a link, read as an address with escapes and without
  `<base>`. It counts even in a script, a comment or another address, with any case, spacing or lack
  of quotes.
- The links in every branch of an `#if` count, and so does an address with a directive in its query or
  fragment.
- A value without quotes ends at an `#elif`, `#else` or `#endif`, or at an `#if` that a space follows.
  So `href=/a.pdf<!--#endif -->` is a link.

### Bundles
- An old broken link in a page that the bundle leaves alone doesn't refuse it. All links in the
  pages that it publishes must work, and so must every other link that worked before.
- New pages that link to each other in a circle go in back to back, and before any other page of the
  bundle that links to them.
- Spaces around a line of remove.txt are dropped, so write `%20` for one that ends a name. A line
  with a `..` part is an error, however it's escaped.
- Withdrawing a file that isn't there is refused, so a typo can't leave a form published unnoticed.
  That includes submitting a bundle again once its removals have been made.
- Folders are made as needed and never removed. A file can't replace a folder, or the reverse.

### Moves
- OLD and NEW are spelled like lines of remove.txt. If OLD is a folder, each file below it goes to the
  same place below NEW, which may exist already. OLD's empty folders aren't made again there.
- It's an error if either name is the site's top or one that a bundle couldn't use, or if they're the
  same or one is inside the other.
- It's also an error to change a plain file's extension, except between .html and .htm, among .shtml,
  .inc and .ssi, between .xhtml and .svg, or between any two that aren't pages.
- A refused move lists all of its reasons: each link that can't be rewritten, an OLD that's missing or
  has no files, each new name of a file or folder that's taken, and each symbolic link or the like at
  or below OLD. An OLD that is or holds only such a link doesn't count as missing too.
- An address that will still be right is left alone, and so is `<base>`. So is one that was broken,
  which may come to work, or lead somewhere else, once its page has moved.
- A rewritten path from the top stays one, and a relative one becomes the shortest from its base, but
  is never empty. All but ASCII letters, digits and `-._~/` are percent-encoded.
- A rewritten link to a folder names the file's folder, with a slash, if that leads to the file, and
  otherwise names the file. Such a link is also rewritten if a preferred index file or a forwarding
  page would come to answer it.
- If rewriting a page changes the guess at its charset, the working links that would then be misread
  are rewritten too. Damaged bytes don't keep a page from being rewritten.
- A moved file is a copy, so it has a new modification time, and shares no hard link.
- A move takes turns with every change below OLD, and below a folder that it makes for one of OLD's.
  It starts again if a new page has come to link to its files.
- With `--forward`, just the files that end in .html, .htm or .shtml, in any case, leave forwarding
  pages, even if they're included. Each is this line, where PATH is the new path from the top, escaped:
  `<!DOCTYPE html><meta charset="utf-8"><meta http-equiv="refresh" content="0; url=PATH"><a href="PATH">This page has moved.</a>`
- Forwarding pages go in after the moved and updated files, and before the other old names are
  withdrawn. Among themselves, they replace a page before the pages that it links to or includes.
- A forwarding page is then a page like any other, and a later move rewrites its links. So it has to
  be withdrawn along with its target, or before that page moves back.

### The site and its permissions
- If a folder above SITE's real location holds a `.publish` folder, each command exits with 2 and names
  the outermost. A file or a symbolic link of that name doesn't count. A folder above SITE that can't
  be searched is an error.
- A command keeps to the folder that SITE named when it began, even if that folder is then renamed, or
  SITE is a symbolic link that's pointed elsewhere.
- A new folder gets the read, write and execute bits of the folder that holds it, and a new file gets
  its read and write bits, unless a default ACL narrows them. That goes for .publish/, its locks and
  the folders above NEW too. Existing folders and replaced files keep their permissions.
- What's moved keeps its mode, ACLs and group, and its owner if root moves it. If the group can't be
  kept, the mode is narrowed. A file keeps its set-ID bits only along with its owner and group. A
  forwarding page keeps the old page's permissions in the same way.
- A change exits with 2 and names the file if it would withdraw, replace, move or update one that its
  user may not delete, such as another's in a sticky folder, or one under `chattr +i`. It's also an
  error if it needs a new folder whose mode, such as 570, would shut its maker out, or if its user
  can't read each folder above its files.

### Reports
- A bundle lists its files in the order that they went in and came out. A move sorts each of its
  lists by the names' bytes.
- Broken links are sorted by page, with a byte that isn't UTF-8 after every letter. In a refusal they
  come first. A bundle then lists the removals, the files and the folders that don't fit, and a move
  lists its names in the order of their bytes.
