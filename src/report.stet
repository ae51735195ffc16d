// Writes what the user reads.
import csv
import printf
import unicode
import ./listings { Site }
import ./pairing { Verdict, Verdicts }
import ./plan { Plan, Unmatched }
import ./prefixes { Destination, Shape }
import ./rules { Rule }

const max_title_columns = 36
const max_padded_columns = 48  // A longer cell only pushes its own row along.
const score_worth_a_look = 25

// The summary, the rules and the unmatched pages.
pub fn full(old_site: Site, plan: Plan) -> Text {
  var text = summary(plan) + "\n"
  rules = plan.rules.in_order()
  if not rules.is_empty() {
    text += "\nRules (the first that fits applies):\n"
    text += columns(rules.map(rule => rule_row(rule, old_site, plan.verdicts)))
  }

  unmatched = plan.unmatched(old_site)
  if unmatched.first() is some(busiest) {
    text += "\nUnmatched pages, by past visits:\n"
    width = busiest.visits.with_commas().size
    text += columns(unmatched.map(page => unmatched_row(page, old_site, width)))
  }

  text
}

pub fn summary(plan: Plan) -> Text {
  kept = plan.verdicts.count((_, verdict) => verdict is :stays)
  unmatched = plan.verdicts.count((_, verdict) => verdict.is_unmatched())
  redirected = plan.verdicts.size - kept - unmatched
  rule_count = plan.rules.pages.size + plan.rules.folder_pairings.size + plan.rules.prefixes.size
  var text = "{plan.verdicts.size.with_noun("old page", "old pages")}: "
  text += "{kept.with_commas()} at the same address, {redirected.with_commas()} redirected by "
  text += "{rule_count.with_noun("rule", "rules")}, {unmatched.with_commas()} unmatched."
  var capturing = Set.of(plan.rules.folder_pairings.filter_map(pairing => {
    if pairing.action is :stay { none } else { pairing.source.only_shape() }
  }))

  capturing.extend(plan.rules.prefixes.keys())
  for shape in capturing {
    if shape.folder != "/" { continue }
    text += "\nNote: {shape.text()} spans the whole site. Check that the new listing has every such "
    text += "address, even those that no page links to."
  }

  text
}

fn rule_row(rule: Rule, old_site: Site, verdicts: Verdicts) -> List<Text> {
  match rule {
    :page(source, :go(target)) => [source.text(), "-> {target.text()}"]
    :page(source, :gone) => [source.text(), "gone"]
    :page(source, :stay) => {
      page = old_site.aliases.get(source) else source
      is_unmatched = verdicts.get(page) is some(verdict) and verdict.is_unmatched()
      [source.text(), "no redirect: {if is_unmatched { "unmatched" } else { "on the new site" }}"]
    }
    :folder_pairing(pairing) => {
      action: Text = match pairing.action {
        :stay => "no redirect"
        :gone => "gone"
        :redirect(destination) => arrow(destination, pairing.spared())
      }

      [pairing.source.text(), "{action} (by hand)"]
    }
    :prefix(shape, destination) => [
      shape.text(),
      arrow(destination, prefixes.spared(shape, destination)),
    ]
  }
}

fn arrow(destination: Destination, spared: Shape?) -> Text {
  "-> {destination.text()}{spared.map(shape => ", except {shape.text()}") else ""}"
}

fn unmatched_row(page: Unmatched, old_site: Site, visits_width: Int) -> List<Text> {
  title = if old_site.pages.get(page.address) is some(old_page) {
    unicode.words(old_page.title).join(" ")
  } else {
    ""
  }

  var reason = describe(page.verdict)
  if page.verdict is :doubted(guess, _) and guess.evidence.score() >= score_worth_a_look {
    reason += " (closest: {guess.target.text()})"
  }

  [
    page.visits.with_commas().pad_start(visits_width),
    page.address.text(),
    unicode.truncate(printf.replace_control_chars(title), max_title_columns),
    reason,
  ]
}

// Lines up rows that all have the same number of cells.
fn columns(rows: [List<Text>]) -> Text {
  var widths = List.filled(rows.first()?.size else 0, 0)
  for row in rows {
    for at, cell in row {
      widths[at] = max(widths[at], min(unicode.display_width(cell), max_padded_columns))
    }
  }

  var text = ""
  for row in rows {
    for at, cell in row {
      text += "  {if at + 1 < row.size { unicode.pad_end(cell, widths[at]) } else { cell }}"
    }

    text += "\n"
  }

  text
}

// A spreadsheet with a row for each old address, to review the pairs by.
pub fn pairs(old_site: Site, verdicts: Verdicts) -> Text {
  var sheet = csv.Writer.for_people(',', line_ending: :lf)
  sheet.write_row([
    "old", "new", "verdict", "visits", "closest", "wording", "name", "neighbors", "runner_up",
  ])
  for address, verdict in verdicts {
    target = if verdict.outcome() is :go(chosen) { chosen.text() } else { "" }
    evidence = match verdict {
      :matched(guess) | :doubted(guess, _) => [
        guess.target.text(),
        "{guess.evidence.wording}",
        "{guess.evidence.name}",
        "{guess.evidence.neighbors}",
        "{guess.runner_up}",
      ]
      else => ["", "", "", "", ""]
    }

    sheet.write_row(
      [address.text(), target, describe(verdict), "{old_site.visits(address)}"] + evidence
    )
  }

  sheet.take_text()
}

fn describe(verdict: Verdict) -> Text {
  match verdict {
    :stays => "same address"
    :by_hand(_) => "paired by hand"
    :dismissed => "left unmatched by hand"
    :gone => "gone by hand"
    :matched(_) => "matched"
    :index_of(_) => "index of its folder"
    :doubted(_, doubt) => doubt.reason
    :nothing_alike => "nothing like it"
  }
}
