// Reads the command line and the files, and prints the result. No other module uses a port.
import cli
import io
import system
import ./listings
import ./manual
import ./regexes
import ./report
import ./servers
import ./sheets
import ./tags
import ./plan { Plan }

// Pairs the pages of an old site with its redesign, and prints redirects for them.
data Options {
  old_listing: cli.File,     // the old site's pages, as JSON Lines or a .csv file
  new_listing: cli.File,     // the new site's pages
  pairings: cli.File?,       // pairings of your own: OLD NEW, OLD - or OLD gone on each line
  format: Format = :report,  // what to print
}

type Format = report | pairs | apache | nginx

Options is cli.Cli {
  old_listing as "OLD"
  new_listing as "NEW"
  pairings as "-m --manual FILE"
  format as "-f --format"
}

data Failure { exit_code: u8, message: Text }

fn load<T: Owned>(file: cli.File, parse: fn(Str) -> T fails listings.BadLine) -> T {
  text = io.read_text(file.path()) catch e { fail Failure { exit_code: 2, message: e.unquoted() } }
  parse(text) catch e { fail mistake_in(file, e) }
}

fn mistake_in(file: cli.File, mistake: listings.BadLine) -> Failure {
  Failure { exit_code: 1, message: "{file.text()}, line {mistake.line}: {mistake.message}" }
}

// An empty listing is what a failed crawl leaves, and would make every page look unmatched.
fn load_listing(file: cli.File) -> listings.Listing {
  is_sheet = file.text().lower_ascii().ends_with(".csv")
  listing = load(file, text => if is_sheet { sheets.read(text) } else { listings.read(text) })
  if listing.is_empty() {
    fail Failure { exit_code: 1, message: "{file.text()} lists no pages" }
  }

  listing
}

fn run(options: Options) {
  old_listing = load_listing(options.old_listing)
  new_site = load_listing(options.new_listing).finish()
  var needless_escapes = copy new_site.needless_escapes
  pairings = if options.pairings is some(file) {
    load(file, text => {
      needless_escapes.add_all(manual.needless_escapes(text))
      manual.read(text, old_listing.host, new_site)
    })
  } else {
    manual.Pairings {}
  }

  old_site = tags.finish_old_listing(old_listing, new_site, pairings) catch e {
    fail mistake_in(options.old_listing, e)
  }

  needless_escapes.add_all(old_site.needless_escapes)
  plan = Plan(old_site, new_site, pairings)
  output = match options.format {
    :report => report.full(old_site, plan)
    :pairs => report.pairs(old_site, plan.verdicts)
    :apache => servers.apache(plan.rules.in_order(), regexes.Writer { needless_escapes })
    :nginx => servers.nginx(plan.rules.in_order(), regexes.Writer { needless_escapes })
  }

  io.with_stdout(add => add(output)) catch e {
    fail Failure { exit_code: 2, message: "the output is incomplete: {e.text()}" }
  }

  if options.format is not :report { io.print_error(report.summary(plan)) }
}

fn main() -> u8 {
  options = cli.read<Options>("redirects") catch e { return cli.report(e) }
  run(options) catch failure {
    return io.report(failure.exit_code, "redirects: {system.unquoted_line(failure.message)}")
  }

  0
}
