// Reads a pasted list. A line that can't be read exactly is reported, and is never guessed at.
import csv
import unicode
import ./air { Repeater, Tuning }
import ./channel { Listed, name_key, zone_named }
import ./columns
import ./frequency
import ./row { Row }

pub data Problem { line: Size, reason: Text }

// `zones` are in the order that they're first named, and include any that are empty.
pub data Listing {
  channels: List<Listed> = [],
  zones: List<Text> = [],
  repeaters: List<Repeater> = [],
  problems: List<Problem> = [],
  ignored_headings: List<Text> = [],
}

pub fn Listing.is_empty(self) -> Bool { @channels.is_empty() and @zones.is_empty() }

pub fn Listing.is_usable(self) -> Bool {
  claim if result { @problems.is_empty() }

  not @is_empty() and @problems.is_empty()
}

// A list's lines, apart from its headings and any blank ones that start it. If it has a `stop`,
// nothing below that could be trusted.
data Sheet {
  rows: List<Row> = [],
  zones: List<Text> = [],
  ignored_headings: List<Text> = [],
  stop: Problem? = none,
}

pub fn read(text: Str) -> Listing { read_sheet(sheet_of(text)) }

// The host's zones only keep its numbers apart.
pub fn read_host(text: Str) -> Listing {
  listing = read(text)
  Listing { ..listing, channels: counted_once(listing.channels), zones: [] }
}

// A channel that's in several zones counts as first listed, and is locked if any of them is.
fn counted_once(channels: [Listed]) -> List<Listed> {
  // No channel or lock is lost, and none is made up.
  claim every listed in channels { is_among(listed, result) }
  claim every kept in result { is_among(kept, channels) }

  var zones_with = Map<(Text, Tuning), Set<Text>>()
  for listed in channels {
    _ = zones_with.get_or_insert(identity_of(listed), Set()).add(listed.zone)
  }

  var found = List<Listed>()

  // Where `found` has each channel that's in several zones.
  var merged = Map<(Text, Tuning), Size>()
  for listed in channels {
    invariant every identity, first in merged {
      first < found.size and identity == identity_of(found[first])
    }

    identity = identity_of(listed)
    if merged.get(identity) is some(first) {
      spec before = found
      if listed.channel.is_locked { found[first].channel.is_locked = true }
      prove every index, was in before {
        identity_of(found[index]) == identity_of(was)
          and (if was.channel.is_locked { found[index].channel.is_locked })
      }

      prove is_among(listed, found)
      continue
    }

    if zones_with.get(identity) is some(zones) and zones.size > 1 { merged[identity] = found.size }
    found.push(listed)
  }

  found
}

fn identity_of(listed: Listed) -> (Text, Tuning) {
  (name_key(listed.channel.name), listed.channel.tuning)
}

// One of them has its name and settings, and is locked if it is.
spec fn is_among(listed: Listed, channels: [Listed]) -> Bool {
  any other in channels {
    identity_of(other) == identity_of(listed)
      and (if listed.channel.is_locked { other.channel.is_locked })
  }
}

// In the visitors' list, a channel's number is its slot in the radio.
pub fn read_visitors(text: Str) -> Listing {
  sheet = sheet_of(text)
  var listing = read_sheet(sheet)
  listing.problems += misleading_blanks(sheet.rows)
  listing.problems += marks_for_zones(sheet.rows, listing.problems)
  if not sheet.zones.is_empty() {
    listing.problems += channels_in_no_zone(sheet.rows, listing.problems)
  }

  listing.problems.sort_by(problem => problem.line)
  listing
}

fn marks_for_zones(rows: [Row], reported: [Problem]) -> List<Problem> {
  var found = List<Problem>()
  for it in rows {
    row.require_letter_or_digit(it.named_zone() else continue) catch e {
      if not reported.any(problem => problem.line == it.line) {
        found.push(Problem { line: it.line, reason: e.reason })
      }
    }
  }

  found
}

fn channels_in_no_zone(rows: [Row], reported: [Problem]) -> List<Problem> {
  reason = "This channel is above the first zone. Say which zone it's in."
  rows
    .filter(
      row => row.zone == "" and row.is_channel() and not reported.any(it => it.line == row.line)
    )
    .map(row => Problem { line: row.line, reason })
}

// A blank row may or may not be an empty slot, which matters if a channel is counted on from it.
fn misleading_blanks(rows: [Row]) -> List<Problem> {
  reason = "This blank row might be an empty slot. Remove the row, or number the slots."
  var found = List<Problem>(), blanks = List<Problem>()
  for row in rows {
    if row.is_blank() {
      blanks.push(Problem { line: row.line, reason })
    } else if row.has_number() {
      blanks.clear()
    } else if not blanks.is_empty() and row.is_channel() {
      found += blanks
      blanks.clear()
    }
  }

  found
}

fn read_sheet(sheet: Sheet) -> Listing {
  // No line is passed over, and no cell of one.
  claim every row in sheet.rows {
    result.problems.any(problem => problem.line == row.line) or result.holds(row)
  }

  claim if sheet.stop is some(problem) { result.problems.has(problem) }
  claim every listed in result.channels {
    any row in sheet.rows { row.says(:channel(listed)) }
  }

  claim every repeater in result.repeaters {
    any row in sheet.rows { row.says(:repeater(repeater)) }
  }

  var listing = Listing { zones: sheet.zones, ignored_headings: sheet.ignored_headings }
  var last_slots = Map<Text, Int>()
  for at, row in sheet.rows {
    // Stating this keeps the proof quick.
    invariant every done in sheet.rows[..at] {
      listing.problems.any(problem => problem.line == done.line) or listing.holds(done)
    }

    content = row.read(after: last_slots.get(row.zone) else 0) catch e {
      listing.problems.push(Problem { line: row.line, reason: e.reason })
      continue
    }

    match content {
      :blank => {}
      :empty_slot(slot) => last_slots[row.zone] = slot
      :repeater(repeater) => listing.repeaters.push(repeater)
      :channel(listed) => if listing.channels.first_where(it => it.is_at(listed)) is some(earlier) {
        reason = "Number {listed.number} already belongs to {earlier.channel.name}."
        listing.problems.push(Problem { line: row.line, reason })
      } else {
        listing.channels.push(listed)
        last_slots[row.zone] = listed.number
      }
    }
  }

  if sheet.stop is some(problem) { listing.problems.push(problem) }
  listing
}

spec fn Listing.holds(self, row: Row) -> Bool {
  row.is_vacant()
    or (any listed in @channels { row.says(:channel(listed)) })
    or (any repeater in @repeaters { row.says(:repeater(repeater)) })
}

fn sheet_of(text: Str) -> Sheet {
  separator = separator_of(text)
  leniency = csv.Leniency { quotes: :allow_bare, trim_around_quotes: true }
  repaired = csv.repair(text, separator, leniency)
  var reader =
    csv.reader_with_blank_lines(repaired.strip_prefix("\u{feff}") else repaired, separator)
  var sheet = Sheet {}, layout = columns.usual(), has_started = false
  loop {
    has_row = reader.next() catch e {
      return sheet.stopped(e.line, "Check the quotation marks from here on.")
    }

    if not has_row { return sheet }
    if reader.row.any(cell => swallows_a_line(cell)) {
      reason = "A quotation mark here runs on into the lines below. Close it, or remove it."
      return sheet.stopped(reader.line, reason)
    }

    if reader.row.any(cell => follows_a_ditto_mark(cell, separator)) {
      reason =
        "A quotation mark stands alone here. If it means “the same as above”, write that out."
      return sheet.stopped(reader.line, reason)
    }

    cells = reader.row.map(cell => "{unicode.trim(csv.unescape_formula(cell))}")
    has_started = has_started or cells.any(cell => cell != "")
    if not has_started { continue }

    if columns.is_heading_row(cells) {
      layout = columns.read(cells) catch e { return sheet.stopped(reader.line, e.reason) }
      sheet.ignored_headings += layout.unused_headings()
    } else {
      sheet.add(Row { line: reader.line, cells, layout: copy layout })
    }
  }
}

// A row that names no zone continues the one above.
fn Sheet.add(edit self, take row: Row) {
  row.zone = @rows.last()?.zone else ""
  if row.named_zone() is some(name) and name != row.zone {
    row.zone = zone_named(name, @zones) else name
    if not @zones.has(row.zone) { @zones.push(row.zone) }
  }

  @rows.push(row)
}

fn Sheet.stopped(take self, line: Size, reason: Str) -> Sheet {
  Sheet { ..self, stop: Problem { line, reason } }
}

// Cells from a spreadsheet have tabs between them, and may have any number of commas in them.
fn separator_of(text: Str) -> csv.Separator {
  first_line = text.trim().cut('\n').0
  if first_line.has('\t') and not first_line.contains(",\t") {
    '\t'
  } else {
    csv.guess_separator(text)
  }
}

// All that's between two quotation marks is one cell, even if they were meant as ditto marks. A
// note can run over several lines too, but those don't look like a channel's.
fn swallows_a_line(cell: Str) -> Bool {
  var text = cell.replace("\r", "\n")
  for separator in [";", "\t", "|"] { text = text.replace(separator, ",") }

  text.has('\n') and text.lines().any(line => {
    line.has(',') and line.split(',').list().any(piece => frequency.read(piece) is not none)
  })
}

// A ditto mark is all that's in its cell, so the text that it seems to quote starts with that
// cell's end.
pub fn follows_a_ditto_mark(cell: Str, separator: csv.Separator) -> Bool {
  first = cell.bytes.first_where(byte => byte == separator or byte is not ' ' | '\t')
  first is some(byte) and (byte == separator or byte is '\r' | '\n')
}
