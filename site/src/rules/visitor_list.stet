// Reads the visitors' list. A channel's number there is its slot in the radio, so this also reports
// the lines that leave a slot or a zone in doubt.
import ./listing { Listing, read_sheet }
import ./row { Row }
import ./splitting { Problem, sheet_of }

pub fn read(text: Str) -> Listing {
  sheet = sheet_of(text)
  var listing = read_sheet(sheet)
  listing.problems += misleading_blanks(sheet.rows)
  listing.problems += marks_for_zones(sheet.rows, listing.problems)
  if not sheet.zones.is_empty() {
    listing.problems += channels_in_no_zone(sheet.rows, listing.problems)
  }

  listing.problems.sort_by(problem => problem.line)
  listing
}

fn marks_for_zones(rows: [Row], reported: [Problem]) -> List<Problem> {
  var found = List<Problem>()
  for it in rows {
    row.require_letter_or_digit(it.named_zone() else continue) catch e {
      if not reported.any(problem => problem.line == it.line) {
        found.push(Problem { line: it.line, reason: e.reason })
      }
    }
  }

  found
}

fn channels_in_no_zone(rows: [Row], reported: [Problem]) -> List<Problem> {
  reason = "This channel is above the first zone. Say which zone it's in."
  rows
    .filter(
      row => row.zone == "" and row.is_channel() and not reported.any(it => it.line == row.line)
    )
    .map(row => Problem { line: row.line, reason })
}

// A blank row may or may not be an empty slot, which matters if a channel is counted on from it.
fn misleading_blanks(rows: [Row]) -> List<Problem> {
  reason = "This blank row might be an empty slot. Remove the row, or number the slots."
  var found = List<Problem>(), blanks = List<Problem>()
  for row in rows {
    if row.is_blank() {
      blanks.push(Problem { line: row.line, reason })
    } else if row.has_number() {
      blanks.clear()
    } else if not blanks.is_empty() and row.is_channel() {
      found += blanks
      blanks.clear()
    }
  }

  found
}
