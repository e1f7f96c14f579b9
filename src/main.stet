// The command line, and what each outcome prints.
import cli
import io
import ./bundle { Bundle, InvalidBundle }
import ./changes { Pages }
import ./installing { DamagedPlan, Uncertain, Unfinished }
import ./lock_files { Busy }
import ./moves { InvalidMove, Move }
import ./names
import ./nesting { InsideSite }
import ./permissions
import ./publishing
import ./refusals { Refusal }
import ./site { Site }
import ./turns { Blocked }

// No command has another way to change the site, so the claims on these cover them all.
claim never uses installing.install except [publishing.attempt]
claim never uses installing.finish except [installing.install, turns.take_over]

claim never uses files except [
  files.read,
  Site.open,
  lock_files.acquire,
  installing.install,
  installing.finish,
  installing.refit_drafts,
  installing.settle_plans,
  installing.clear_drafts,
]

// Publishes and withdraws a site's pages without breaking its links.
type Command =
  | submit(site: cli.File, bundle: cli.File, Options)  // install a bundle, or refuse it
  // move a file or a folder, and its links
  | move(site: cli.File, old: Text, new: Text, Options, MoveOptions)
  | check(site: cli.File, Options)  // list the site's broken links

data Options {
  wait: Duration?,  // give up if other bundles are still in the way after this long
}

data MoveOptions {
  forward: Bool,  // leave a forwarding page at each HTML page's old address
}

Command is cli.Cli
Options is cli.Cli
MoveOptions is cli.Cli

table Exit   | code: u8 {
  done       | 0
  refused    | 1
  failed     | 2
  busy       | 3
  unfinished | 4
  uncertain  | 5
}

fn main() -> u8 {
  command = cli.read<Command>("publish") catch e { return cli.report(e) }
  permissions.clear_umask()
  exit = run(command) catch failure {
    match failure {
      Refusal(refusal) => report_refusal(refusal)
      InvalidMove(e) => report(:failed, "{names.to_url_path(e.subject)}: {e.mistake.message}")
      InvalidBundle(invalid) => report(:failed, "{invalid.subject}: {invalid.mistake.message}")
      InsideSite(e) => report(:failed, "{e.folder}: this folder is inside the site {e.outer}")
      Busy(busy) => report(:busy, "gave up waiting for /{names.to_url_path(busy.name)}")
      Unfinished(e) =>
        report(:unfinished, "accepted, but left for the next run to finish: {e.cause.unquoted()}")
      Uncertain(e) =>
        report(:uncertain, "the next run will install all or none of this: {e.cause.unquoted()}")
      Blocked(blocked) => report(:failed, blocked.message())
      DamagedPlan(damaged) => report(:failed, "{damaged.path}: this bundle's plan is damaged")
      io.Error(e) => report(:failed, e.unquoted())
    }
  }

  exit.code
}

fn run(command: Command) -> Exit {
  match command {
    :submit(site, bundle, options) =>
      submit(site.path(), bundle.path(), deadline_after(options.wait))
    :move(site, from, to, options, move_options) =>
      move(site.path(), Move(from, to, move_options.forward), deadline_after(options.wait))
    :check(site, options) => check(site.path(), deadline_after(options.wait))
  }
}

fn deadline_after(wait: Duration?) -> MonotonicTime { Clock.monotonic() + (wait else forever) }

fn submit(site_path: Path, bundle_path: Path, deadline: MonotonicTime) -> Exit {
  site = Site.open(site_path)
  folder = io.Folder.open_to_read(bundle_path)
  bundle = Bundle.read(folder, site.hosts)
  if nesting.overlap(site.folder, folder) {
    return report(:failed, "the bundle and the site can't be inside each other")
  }

  plan = publishing.submit(site, bundle, deadline)

  // These are in the order that they went in and came out.
  for name in plan.published { Console.print("published {names.to_url_path(name)}") }
  for name in plan.withdrawn { Console.print("withdrew {names.to_url_path(name)}") }
  :done
}

fn move(site_path: Path, request: Move, deadline: MonotonicTime) -> Exit {
  site = Site.open(site_path)
  done = publishing.move(site, request, deadline)

  // Each list is in the order of the names' bytes, and not the order of the work.
  for from in names.sorted(done.moved) {
    Console.print("moved {names.to_url_path(from)} -> {names.to_url_path(request.new_name(from))}")
  }

  for page in names.sorted(done.updated) { Console.print("updated {names.to_url_path(page)}") }
  for page in names.sorted(done.forwarded) { Console.print("forwarded {names.to_url_path(page)}") }
  :done
}

fn check(site_path: Path, deadline: MonotonicTime) -> Exit {
  broken = publishing.check(Site.open(site_path), deadline)
  print_broken(broken)
  if broken.is_empty() { return :done }
  report(:refused, "found broken links in {broken.size.with_noun("page", "pages")}")
}

fn report_refusal(refusal: Refusal) -> Exit {
  print_broken(refusal.broken)
  listed = match refusal.subject {
    // They stay as they were found: the removals, then the files, then the folders.
    :bundle => refusal.obstacles.keys()
    :move => names.sorted(refusal.obstacles.keys())
  }

  for name in listed {
    obstacle = refusal.obstacles.get(name) else panic("the name came from this map")
    Console.print("{names.to_url_path(name)}: {obstacle.message}")
  }

  report(:refused, "refused: {refusal.message()}")
}

// The pages are sorted as text. That differs from `names.sorted` in putting a byte that isn't UTF-8
// after every letter. Each page's links are in the order that it has them.
fn print_broken(broken: Pages) {
  for entry in broken.entry_list().sorted_by(entry => entry.key[..]) {
    for link in entry.value {
      Console.print("{names.to_url_path(entry.key)} -> {link.address()}")
    }
  }
}

fn report(exit: Exit, message: Str) -> Exit {
  io.print_error("publish: {message}")
  exit
}
