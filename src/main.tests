// These tests run the real main on a simulated machine that holds the files in example/. Those in
// command/ give it listings of their own.
import csv
import server/scenarios { CommandResult, run_command, start_command, write_file }
import ./addresses
import ./command/runner { refused }

const old_listing: [u8] = embed "../example/old.jsonl"
const new_listing: [u8] = embed "../example/new.jsonl"
const pairings: [u8] = embed "../example/manual.txt"
const example_report: Str = embed "../example/report.txt"

fn with_example(scene: fn()) {
  scenarios.run(main, autostart: false, () => {
    write_file("old", old_listing)
    write_file("new", new_listing)
    write_file("manual", pairings)
    scene()
  })
}

test "the example's report" with scenarios {
  with_example(() => {
    expect run_command("old new --manual manual") == CommandResult { stdout: example_report }
  })
}

test "a rule for the whole site comes with a note, and a title can't disturb the terminal"
    with scenarios {
  with_example(() => {
    write_file("old", `{"address": "/gone", "title": "Sale\n\u001b[2J", "visits": 1200}`)
    write_file("manual", "/about.html /about/\n/contact.html /contact/\n/trade.html /trade/\n")
    lines = run_command("old new --manual manual").stdout.lines().map(line => copy line)
    expect lines[0] == "4 old pages: 0 at the same address, 3 redirected by 2 rules, 1 unmatched."
    expect lines[1].starts_with("Note: /*.html spans the whole site.")
    expect lines[8].starts_with("  1,200  /gone  Sale ") and not lines[8].contains("\u{1b}")
  })
}

test "the pairs are a spreadsheet with a row for each old page" with scenarios {
  with_example(() => {
    rows = csv.rows(run_command("old new --manual manual --format pairs").stdout, ',')
      .map(row => row.join(","))
    expect rows.size == 18
    expect rows[0].starts_with("old,new,verdict,visits,closest,")
    expect rows[1].starts_with("/,,same address,9100,")
    expect rows[2].starts_with("/blog/brewing-guide.html,/guides/brewing/,matched,2300,")
    expect rows[17].starts_with("/wholesale.html,/trade/,paired by hand,320,")
  })
}

test "a listing whose name ends in .csv is a spreadsheet" with scenarios {
  with_example(() => {
    write_file("old.CSV", "address,visits\n/,5\n")
    expect run_command("old.CSV new").stdout
      == "1 old page: 1 at the same address, 0 redirected by 0 rules, 0 unmatched.\n"
  })
}

test "each spelling of an address is one page" with scenarios {
  old_lines = """
    \{"address": "http://www.example.com/caf%c3%a9.html", "title": "Café", "visits": 1000}
    \{"address": "https://example.com/café.html#menu", "title": "Café menu", "visits": 200, "status": 200}
    \{"address": "/shop/index.html", "title": "Kettles", "text": "Cast iron with enamel lining."}
    \{"address": "/%61bout/"}
    """

  new_lines = """
    \{"address": "/about/"}
    \{"address": "/shop/"}
    \{"address": "/kettles/", "title": "Kettles", "text": "Cast iron with enamel lining."}
    """

  stdout = """
    3 old pages: 1 at the same address, 1 redirected by 1 rule, 1 unmatched.

    Rules (the first that fits applies):
      /shop/index.html  -> /shop/

    Unmatched pages, by past visits:
      1,200  /caf%C3%A9.html  Café menu  nothing like it

    """

  files: List<(Str, [u8])> = [("old.jsonl", old_lines.bytes), ("new.jsonl", new_lines.bytes)]
  scenarios.run(main, autostart: false, files: files, () => {
    expect run_command("old.jsonl new.jsonl") == CommandResult { stdout }
  })
}

test "a mistake in a file exits with 1, and prints no rules" with scenarios {
  with_example(() => {
    write_file("empty", "\n")
    write_file("bad", "\{\"address\": \"/\"}\n\{}\n")
    write_file("clash", "/contact/ /about/\n")
    expect run_command("old empty") == refused(1, "empty lists no pages")
    expect run_command("bad new") == refused(1, `bad, line 2: "address": is needed`)
    expect run_command("old new -m clash")
      == refused(1, "clash, line 1: /contact/ exists on the new site, so it can't be redirected")
  })
}

test "a listing with two hosts is refused by its line, counting blank ones" with scenarios {
  lines = """
    \{"address": "https://example.com/a"}

    \{"address": "https://shop.example.com/b"}
    """

  message = "hosts, line 3: this page is on shop.example.com, but an earlier one is on example.com"
  with_example(() => {
    write_file("hosts", lines)
    expect run_command("hosts new") == refused(1, message)
  })
}

test "a wrong command line or a missing file exits with 2" with scenarios {
  with_example(() => {
    expect run_command("old gone") == refused(2, "gone: no such file or folder")
    expect run_command("old missing.csv") == refused(2, "missing.csv: no such file or folder")
    expect run_command("old").exit_code == 2
    expect run_command("--help").stdout.contains("usage")
  })
}

test "a reader that goes away ends the tool with 141" with scenarios {
  with_example(() => {
    process = start_command("old new")
    process.close_output()
    expect process.wait_for_exit(1m) == 141
  })
}

test "a line for another site changes no rule once it's commented out" with scenarios {
  format = each("apache", "nginx")
  every_escape = List.filled_by(256, byte => addresses.escape(u8(byte))).join("")
  comment = "{each("", " ")}# https://shop.example.com/{every_escape} /shop/"
  with_example(() => {
    command = "old new --manual manual --format {format}"
    expected = run_command(command)
    write_file("manual", concat([pairings, comment]))
    expect expected.exit_code == 0 and run_command(command) == expected
  })
}
