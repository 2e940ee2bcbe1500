// A listing as plain text, for an emulator or for a reader.
import ./clue
import ./entry { Entry }
import ./listing { Line, Listing }
import ./readings
import ./survey { Survey }
import ./wording

// The program alone. What's still unreadable is left as a smudge.
pub fn program(listing: Listing) -> Text {
  listing.lines.map(line => "{line.entry.text()}\n").join("")
}

// Every line that's in doubt, or that wasn't entered as it now stands.
pub fn record(survey: Survey) -> Text {
  var text = "Checked by {survey.listing.scheme.describe()}\n{survey.tally()}\n"
  for at, line in survey.listing.lines {
    has_history = line.entry.choice is not none or not line.earlier.is_empty()
    if survey.is_in_doubt(at) or has_history {
      text.add("\n{line.entry.text()}\n")
      for (label, note) in notes(survey, at) { text.add("  {"{label}:".pad_end(12)}{note}\n") }
    }
  }

  text
}

fn notes(survey: Survey, at: Size) -> List<(Str, Text)> {
  scheme = survey.listing.scheme
  line = survey.listing.lines[at]
  status = survey.statuses[at]
  var rows: List<(Str, Text)> = [(status.title, line.entry.verdict(scheme))]
  for warning in survey.warnings[at] { rows.push(("warning", warning.message())) }

  if not line.clues.is_empty() { rows.push(("clues", clue.describe(line.clues))) }
  names_clues = has_had_clues(line)
  if line.entry.choice is not none {
    rows.push(("typed", as_typed(line.entry)))
    rows.extend(choice_notes(line.entry, names_clues))
  }

  found = survey.listing.search(at)
  if not line.entry.is_settled(scheme, found.readings) {
    rows.push(("search", wording.outcome(scheme, line.entry, line.clues, found)))
    for reading in found.readings {
      rows.push(("could be", with_change(line.entry.typed, reading)))
    }

    if wording.slip_note(line.entry.typed, found.readings) is some(note) {
      rows.push(("note", note))
    }
  }

  for earlier in reverse line.earlier {
    rows.push(("earlier", as_typed(earlier)))
    rows.extend(choice_notes(earlier, names_clues))
  }

  rows
}

// Only for such a line is it worth saying that a choice was made with no clues.
fn has_had_clues(line: Line) -> Bool {
  choices = (line.earlier + [line.entry]).filter_map(entry => entry.choice)
  not line.clues.is_empty() or choices.any(choice => not choice.clues.is_empty())
}

fn choice_notes(entry: Entry, names_clues: Bool) -> List<(Str, Text)> {
  choice = entry.choice else return []
  var rows: List<(Str, Text)> = [("chosen", with_change(entry.typed, choice.reading))]
  if names_clues {
    rows.push(
      (
        "under",
        if choice.clues.is_empty() { "no clues" } else { "clues {clue.describe(choice.clues)}" },
      )
    )
  }

  for rival in choice.rivals { rows.push(("not chosen", with_change(entry.typed, rival))) }

  offered = choice.rivals + [choice.reading]
  if wording.slip_note(entry.typed, offered) is some(note) { rows.push(("note", note)) }
  rows
}

fn as_typed(entry: Entry) -> Text {
  "{entry.typed}   ({if entry.check.is_empty() { "no check value" } else { "check {entry.check}" }})"
}

fn with_change(typed: Str, reading: Str) -> Text {
  "{reading}   ({wording.describe(typed, reading).join(", ")})"
}
