// Reads a pasted list. A line that can't be read exactly is reported, and is never guessed at.
// visitor_list.stet and host_list.stet each add their own side's rules to this.
import ./air { Repeater }
import ./channel { Listed }
import ./row { Row }
import ./splitting { Problem, Sheet, sheet_of }

// `zones` are in the order that they're first named, and include any that are empty.
pub data Listing {
  channels: List<Listed> = [],
  zones: List<Text> = [],
  repeaters: List<Repeater> = [],
  problems: List<Problem> = [],
  ignored_headings: List<Text> = [],
}

pub fn Listing.is_empty(self) -> Bool { @channels.is_empty() and @zones.is_empty() }

pub fn Listing.is_usable(self) -> Bool {
  claim if result { @problems.is_empty() }

  not @is_empty() and @problems.is_empty()
}

pub fn read(text: Str) -> Listing { read_sheet(sheet_of(text)) }

pub fn read_sheet(sheet: Sheet) -> Listing {
  // No line is passed over, and no cell of one.
  claim every row in sheet.rows {
    result.problems.any(problem => problem.line == row.line) or result.holds(row)
  }

  claim if sheet.stop is some(problem) { result.problems.has(problem) }
  claim every listed in result.channels {
    any row in sheet.rows { row.says(:channel(listed)) }
  }

  claim every repeater in result.repeaters {
    any row in sheet.rows { row.says(:repeater(repeater)) }
  }

  var listing = Listing { zones: sheet.zones, ignored_headings: sheet.ignored_headings }
  var last_slots = Map<Text, Int>()
  for at, row in sheet.rows {
    // Stating this keeps the proof quick.
    invariant every done in sheet.rows[..at] {
      listing.problems.any(problem => problem.line == done.line) or listing.holds(done)
    }

    content = row.read(after: last_slots.get(row.zone) else 0) catch e {
      listing.problems.push(Problem { line: row.line, reason: e.reason })
      continue
    }

    match content {
      :blank => {}
      :empty_slot(slot) => last_slots[row.zone] = slot
      :repeater(repeater) => listing.repeaters.push(repeater)
      :channel(listed) => if listing.channels.first_where(it => it.is_at(listed)) is some(earlier) {
        reason = "Number {listed.number} already belongs to {earlier.channel.name}."
        listing.problems.push(Problem { line: row.line, reason })
      } else {
        listing.channels.push(listed)
        last_slots[row.zone] = listed.number
      }
    }
  }

  if sheet.stop is some(problem) { listing.problems.push(problem) }
  listing
}

spec fn Listing.holds(self, row: Row) -> Bool {
  row.is_vacant()
    or (any listed in @channels { row.says(:channel(listed)) })
    or (any repeater in @repeaters { row.says(:repeater(repeater)) })
}
