// Reads the visitors' list. A channel's number there is its slot in the radio, so this also reports
// the lines that leave a slot or a zone in doubt.
import ./listing { Listing, read_sheet }
import ./row { Row }
import ./splitting { Problem, Sheet, sheet_of }

pub fn read(text: Str) -> Listing {
  sheet = sheet_of(text)
  var listing = read_sheet(sheet)
  doubts = misleading_blanks(sheet.rows) + doubtful_zones(sheet)

  // A line is reported once, and a fault in reading it comes before any doubt.
  reported = Set.of(listing.problems.map(problem => problem.line))
  listing.problems += doubts.filter(problem => not reported.has(problem.line))
  listing.problems.sort_by(problem => problem.line)
  listing
}

fn doubtful_zones(sheet: Sheet) -> List<Problem> {
  if sheet.zones.is_empty() { return [] }

  var found = List<Problem>(), last_accepted = ""
  for it in sheet.rows {
    if it.zone == "" and it.is_channel() {
      reason = "This channel is above the first zone. Say which zone it's in."
      found.push(Problem { line: it.line, reason })
    }

    // A zone's name is often repeated on each of its lines, and needs checking only once.
    name = it.named_zone() else continue
    if name == last_accepted { continue }
    row.require_zone_name(name) catch e {
      found.push(Problem { line: it.line, reason: e.reason })
      continue
    }

    last_accepted = name
  }

  found
}

// A blank row may or may not be an empty slot, which matters if a channel is counted on from it.
fn misleading_blanks(rows: [Row]) -> List<Problem> {
  reason = "This blank row might be an empty slot. Remove the row, or number the slots."
  var found = List<Problem>(), blanks = List<Problem>()
  for row in rows {
    if row.is_blank() {
      blanks.push(Problem { line: row.line, reason })
    } else if row.has_number() {
      blanks.clear()
    } else if not blanks.is_empty() and row.is_channel() {
      found += blanks
      blanks.clear()
    }
  }

  found
}
