# Notes

There are no open questions about the spec.

## Rules that must always hold
A change is a bundle or a move.

1. No completed change leaves a local link pointing at a missing file, even if other departments
   submit theirs at the same moment. That counts includes, links to a folder's index.shtml, and the
   links in .shtml, .inc and .ssi files.
2. A refused change alters nothing, and I'm told every page that it would have broken.
3. The percent-encoded and plain spellings of a filename are one file, with one lock.
4. Pages that link only to each other can be withdrawn together, but never while an outside page
   needs them.
5. My change doesn't wait for an unrelated one, and no two changes wait for each other forever.
6. A file is in place before the pages that link to it, and stays until they have gone.
7. A change that's cut off by a crash is either finished later or was never begun, and one that was
   reported as done stays done.
8. A command changes only one site, and uses only that site's files and its own bundle. If it's given
   a folder inside a known site, it changes nothing.
9. Who can read a published file never depends on the umask of whoever published it.
10. After a move, every link that worked leads to the same file, and nothing in any file has changed
    but those links' paths. A link that only reaches the file through a forwarding page doesn't count
    as leading to it.
11. A move never loses or undoes an edit that another department submits at the same moment.
12. After a move with `--forward`, a moved page's old address takes a visitor to that page in its new
    place.
13. A change that I'm not allowed to make is never left for someone else's run to finish.

## Other rules
- An old broken link in a page that the bundle leaves alone doesn't refuse it. All links in the
  pages that it publishes must work, and so must every other link that worked before.
- New pages that link to each other in a circle go in back to back, and before any other page of the
  bundle that links to them.
- If several folders above SITE hold a `.publish` folder, the error names the outermost. A file or a
  symbolic link of that name doesn't count. A folder above SITE that can't be searched is an error.
- Pages are files that end in .html, .htm, .shtml, .inc, .ssi, .xhtml, .svg or .css, in any case.
- Links are `href`, `xlink:href`, `src`, `srcset`, `imagesrcset`, `poster`, `background`, an
  object's `data`, a meta refresh, and CSS's `url()`, `@import` and `image-set()`.
- The first `<base>` that isn't in a `<template>` applies. Links in a template still count.
- SVG and XHTML are read as XML, so `xlink` may have any prefix, and `<?xml-stylesheet?>` is a link.
- An include counts wherever it is in a page that has them, even in a script or a comment, with any
  case, spacing or lack of quotes. `file` and `virtual` are both read as addresses, with escapes.
- A directive's `-->` doesn't end a comment that it's in, and nothing in it ends a script or a style.
- A value without quotes ends at an `#elif`, `#else` or `#endif`, or at an `#if` that a space follows.
  So `href=/a.pdf<!--#endif -->` is a link.
- If a `<base>` is ignored for having a directive, the next one applies.
- TIS-620 is read as Windows-874.
- A host matches in any case, with escapes, and in its Thai or `xn--` spelling. Ports 80 and 443 are
  ignored. If the list of hosts has a whole address, only its host counts.
- A link's query and fragment are ignored.
- An address that's only a fragment, such as `#top`, isn't a link, even in a page with a `<base>`.
- Escapes are decoded once in links and in remove.txt, and never in the names of files on the disk.
  Names are then compared byte for byte, as a Linux web server does, with no Unicode normalization.
- Spaces around a line of remove.txt are dropped, so write `%20` for one that ends a name. A line
  with a `..` part is an error, however it's escaped.
- Symbolic links aren't part of the site: a link to or through one is broken, and a bundle can't
  hold one. Nor are .publish/ and lost+found/ at its top.
- Withdrawing a file that isn't there is refused, so a typo can't leave a form published unnoticed.
  That includes submitting a bundle again once its removals have been made.
- Folders are made as needed and never removed. A file can't replace a folder, or the reverse.
- A default ACL can narrow the mode of a new file or folder.
- A bundle or a move is an error if it needs a new folder whose mode, such as 570, would shut its
  maker out, or if its user can't read each folder above its files.
- In a sticky folder that everyone can write, nobody can replace a file that has a second hard link.
  Even root may be unable to replace another user's there. Either can still be withdrawn.
- A draft that's deleted by hand isn't detected. If it was to replace a file, the old one stays.
- `check` holds up all bundles while it runs.
- Waiting runs aren't served in order, so an unbroken stream of bundles that link to a file can keep
  one that changes it waiting.
- A move also rewrites a link to a folder if it puts a preferred index file there, so that the link
  keeps its old one.
- A link that was broken may come to work, or lead somewhere else, once its page has moved.
- If rewriting a page changes the guess at its charset, the working links that would then be misread
  are rewritten too. The move is refused if that would garble a link's host.
- A rewritten link to its own page names the file, and is never left empty.
- A move doesn't make OLD's empty folders again below NEW. Folders above NEW are made as a bundle's.
- A moved file is a copy, so it has a new modification time, and shares no hard link.
- What's moved keeps its mode, ACLs and group, and its owner if root moves it. If the group can't be
  kept, the mode is narrowed. A file keeps its set-ID bits only along with its owner and group.
- OLD that is or holds only a symbolic link is refused for that alone, and not as missing too.
- An extension matters only if OLD is a plain file. It may change between .html and .htm, among
  .shtml, .inc and .ssi, between .xhtml and .svg, or between any two that aren't pages.
- A move takes turns with every change below OLD, and below a folder that it makes for one of OLD's.
  It starts again if a new page has come to link to its files, so a stream of those can delay it.
- With `--forward`, a link to a folder is also rewritten if a forwarding page would answer it, as when
  index.html becomes index.htm. If that link can't be rewritten, the move is refused.
- Forwarding pages go in after the moved and updated files, and before the other old names are
  withdrawn. Among themselves, they replace a page before the pages that it links to or includes.
- A forwarding page keeps the page's permissions in the way that a moved file does.
