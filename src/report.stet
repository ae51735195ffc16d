// Writes what the user reads.
import csv
import ./addresses { Address }
import ./listings { Site }
import ./pairing { Verdict, Verdicts }

// A spreadsheet with a row for each old address, to review the pairs by.
pub fn pairs(old_site: Site, verdicts: Verdicts) -> Text {
  var sheet = csv.Writer.for_people(',', line_ending: :lf)
  sheet.write_row([
    "old", "new", "verdict", "visits", "closest", "wording", "name", "neighbors", "runner_up",
  ])
  for address, verdict in verdicts {
    target = if verdict.outcome() is :go(chosen) { chosen.text() } else { "" }
    evidence = match verdict {
      :matched(guess) | :doubted(guess, _) => [
        guess.target.text(),
        "{guess.evidence.wording}",
        "{guess.evidence.name}",
        "{guess.evidence.neighbors}",
        "{guess.runner_up}",
      ]
      else => ["", "", "", "", ""]
    }

    sheet.write_row(
      [address.text(), target, describe(verdict), "{visits(old_site, address)}"] + evidence
    )
  }

  sheet.take_text()
}

// An address that's only in the manual pairings has no recorded visits.
fn visits(old_site: Site, address: Address) -> Int { old_site.pages.get(address)?.visits else 0 }

fn describe(verdict: Verdict) -> Text {
  match verdict {
    :stays => "same address"
    :by_hand(_) => "paired by hand"
    :dismissed => "left unmatched by hand"
    :matched(_) => "matched"
    :index_of(_) => "index of its folder"
    :doubted(_, doubt) => doubt.reason
    :nothing_alike => "nothing like it"
  }
}
