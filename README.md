# Publish Without Broken Links

`publish` is a Linux command that lets departments change one static site at the same time. It
installs a bundle of additions and removals, targets first, or refuses it and lists the pages that
it would break. Unrelated bundles go ahead together, and related ones take turns.

## Running it
Build it with `stet build -o tmp/publish`, and put that file on your PATH.

    publish submit SITE BUNDLE   # install a bundle, or refuse it
    publish check SITE           # finish any interrupted bundle, and list the broken links

A bundle is a folder with either or both of these:
- `add/` has the files to publish or replace, laid out as on the site.
- `remove.txt` has the files to withdraw, one to a line, plain or percent-encoded, in UTF-8.

In an empty folder:

```console
$ mkdir -p site news/add tidy
$ echo form > news/add/ก.pdf
$ echo '<a href="%E0%B8%81.pdf">แบบฟอร์ม</a>' > news/add/index.html
$ publish submit site news
published ก.pdf
published index.html
$ echo ก.pdf > tidy/remove.txt
$ publish submit site tidy
index.html -> /ก.pdf
publish: refused: the bundle would break 1 page
$ echo index.html >> tidy/remove.txt
$ publish submit site tidy
withdrew index.html
withdrew ก.pdf
```

Both commands wait for as long as a related run takes, unless you add a limit such as `--wait 30s`.

| Exit code | Meaning |
|-|-|
| 0 | Done, and safely on the disk. |
| 1 | The bundle was refused, or `check` found broken links. |
| 2 | A bad command line or bundle, or a file error. None of the bundle was installed. |
| 3 | `--wait` ran out. None of the bundle was installed. |
| 4 | The bundle was accepted, and then the disk failed. The next run finishes it. |
| 5 | The disk failed as the bundle was being accepted. The next run installs all of it or none. |

## Setting up a site
- If pages link to the site by its full address, list its host names in `SITE/.publish/hosts`, one
  to a line. Otherwise those links count as another site's, and aren't protected.
- Have the web server deny `/.publish/`, which also holds the locks and the bundles in progress.
- Every department has to be able to read the whole site and to write in `.publish/`. With separate
  accounts, use a shared group, a setgid folder and umask 002, or a default ACL.
- Keep the site on one local file system, and run `publish check` at boot.

## How it works
A bundle takes exclusive locks on the files that it changes, and shared locks on their folders and
on whatever they link to, before the change or after it. Each is a kernel lock on one byte, which a
hash of the decoded name chooses, and they're taken in ascending order. The bundle is then judged
against the files themselves, so a removal reads every page, which takes about 2 s for 50,000. An
accepted bundle is copied to `.publish/`, its plan is saved, and its files are renamed into place.

## What's proved, and what's tested
These are proved, given the links and files that were found:
- The list of broken pages is exact. It has each link that a change would break, and no other.
- `submit` installs its bundle only after it has taken locks and that list has come out empty.
- A change asks for an exclusive lock on just the files that it changes, and for a lock on every
  file that its pages link to.
- If two changes are each accepted and their locks don't conflict, together they break no link.
- The list of locks to take leaves none out, and is in strictly ascending order.
- Paths whose escapes are well formed and decode to the same bytes give the same name to lock. So do
  a plain name that has no `%` and its percent-encoded spelling.

These are only tested:
- Finding the links in a page, and the site's files and pages that a change is judged against.
  So is which files can answer a link. Whole runs are also compared with a separate model.
- That just the accepted files go in and come out, and in the right order.
- That the kernel's locks are held throughout, that unrelated bundles don't wait, and that runs
  don't deadlock. These are tried both in simulation and with real processes.
- That a refused bundle changes nothing.
- Recovery from a kill, and from a simulated power cut or failing disk.

Departments with separate accounts haven't been tried.
