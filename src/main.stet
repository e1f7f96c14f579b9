// The command line, and what each outcome prints.
import cli
import io
import ./changes { Pages }
import ./names
import ./site { Site }

// Publishes and withdraws a site's pages without breaking its links.
type Command =
  | check(site: cli.File)  // list the site's broken links

Command is cli.Cli

table Exit | code: u8 {
  done     | 0
  refused  | 1
  failed   | 2
}

fn main() -> u8 {
  command = cli.read<Command>("publish") catch e { return cli.report(e) }
  exit = run(command) catch e { report(:failed, e.unquoted()) }
  exit.code
}

fn run(command: Command) -> Exit {
  match command {
    :check(site) => check(site.path())
  }
}

fn check(site_path: Path) -> Exit {
  broken = Site.open(site_path).broken_pages()
  print_broken(broken)
  if broken.is_empty() { return :done }
  report(:refused, "found broken links in {broken.size.with_noun("page", "pages")}")
}

fn print_broken(broken: Pages) {
  for entry in broken.entry_list().sorted_by(entry => entry.key[..]) {
    for link in entry.value {
      Console.print("{names.to_url_path(entry.key)} -> {link.address()}")
    }
  }
}

fn report(exit: Exit, message: Str) -> Exit {
  io.print_error("publish: {message}")
  exit
}
