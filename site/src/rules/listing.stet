// Reads a pasted list. A line that can't be read exactly is reported, and is never guessed at.
import csv
import unicode
import ./air { Receiver, Repeater, Signal, Tuning }
import ./channel { Channel, Listed, Settings }
import ./columns { Column, Layout, Unreadable }
import ./frequency { Frequency }
import ./tone { Tone }

pub data Problem { line: Size, reason: Text }

pub data Listing {
  channels: List<Listed> = [],
  repeaters: List<Repeater> = [],
  problems: List<Problem> = [],
  ignored_headings: List<Text> = [],
}

type Kind = channel | locked | repeater

// A line's cells, and what each of them holds.
type Row { cells: [Text], layout: Layout }

pub fn read(text: Str) -> Listing {
  separator = separator_of(text)
  leniency = csv.Leniency { quotes: :allow_bare, trim_around_quotes: true }
  repaired = csv.repair(text, separator, leniency)
  var reader = csv.reader(repaired, separator), listing = Listing {}, layout = columns.usual()
  var last_number = 0
  loop {
    has_row = reader.next() catch e {
      listing.problems.push(Problem {
        line: e.line,
        reason: "Check the quotation marks from here on.",
      })

      break
    }

    if not has_row { break }

    if reader.row.any(cell => swallows_a_line(cell)) {
      listing.problems.push(Problem {
        line: reader.line,
        reason: "A quotation mark here runs on into the lines below. Close it, or remove it.",
      })

      break
    }

    cells = reader.row.map(cell => "{unicode.trim(csv.unescape_formula(cell))}")
    listing.add_line(cells, edit layout, edit last_number) catch e {
      listing.problems.push(Problem { line: reader.line, reason: e.reason })

      // Without its headings, nothing below can be trusted.
      if columns.is_heading_row(cells) { break }
    }
  }

  listing
}

// Cells from a spreadsheet have tabs between them, and may have any number of commas in them.
fn separator_of(text: Str) -> csv.Separator {
  first_line = text.trim().cut('\n').0
  if first_line.has('\t') and not first_line.contains(",\t") {
    '\t'
  } else {
    csv.guess_separator(text)
  }
}

fn Listing.add_line(edit self, cells: [Text], edit layout: Layout, edit last_number: Int) {
  if not columns.is_heading_row(cells) {
    return @add_row(Row { cells, layout: copy layout }, edit last_number)
  }

  layout = columns.read(cells)
  @ignored_headings += layout.unused_headings()
}

// All that's between two quotation marks is one cell, even if they were meant as ditto marks. A
// note can run over several lines too, but those don't look like a channel's.
fn swallows_a_line(cell: Str) -> Bool {
  var text = cell.replace("\r", "\n")
  for separator in [";", "\t", "|"] { text = text.replace(separator, ",") }

  below = text.cut('\n').1 else return false
  below.lines().any(line => {
    line.has(',') and line.split(',').list().any(piece => frequency.read(piece) is not none)
  })
}

fn Listing.add_row(edit self, row: Row, edit last_number: Int) {
  if row.is_vacant() {
    if row.cell(:number) != "" { last_number = row.number(after: last_number) }
    return
  }

  row.require_known_columns()
  row.require_plain_notes()
  (name, kind) = (row.cell(:name), row.kind())
  row.require_analog()
  tuning = read_tuning(Settings {
    rx: row.cell(:rx),
    rx_tone: row.cell(:rx_tone),
    tx: row.cell(:tx),
    tx_tone: row.cell(:tx_tone),
  })

  if name.is_empty() { fail Unreadable { reason: "This line needs a name." } }

  if kind == :repeater {
    if row.cell(:number) != "" {
      fail Unreadable {
        reason: "A repeater takes no slot. Clear its number, or its kind if it's a channel.",
      }
    }

    output = tuning.tx else fail Unreadable { reason: "A repeater needs a TX frequency." }
    @repeaters.push(Repeater { name, input: tuning.rx, output })
    return
  }

  if row.layout.may_number_by_name() and row.cell(:number) == "" and name.to_int() is not none {
    fail Unreadable {
      reason: "“{name}” might be a name or a slot. Call its column “Name” or “Slot”.",
    }
  }

  number = row.number(after: last_number)
  if @channels.first_where(listed => listed.number == number) is some(earlier) {
    fail Unreadable { reason: "Number {number} already belongs to {earlier.channel.name}." }
  }

  channel = Channel { name, tuning, purpose: row.cell(:purpose), is_locked: kind == :locked }
  @channels.push(Listed { number, channel })
  last_number = number
}

// Reads a channel's settings, from a list or from a form. A blank TX means that it only receives.
pub fn read_tuning(settings: Settings) -> Tuning {
  rx = Receiver {
    frequency: read_frequency(settings.rx, "RX"),
    tone: read_tone(settings.rx_tone, "RX"),
  }

  tone = read_tone(settings.tx_tone, "TX")
  if settings.tx.trim().lower_ascii() is "" | "none" | "-" | "n/a" | "rx only" {
    if tone != :off {
      fail Unreadable {
        reason: "There's a TX tone but no TX frequency. Add the frequency, or clear the tone.",
      }
    }

    return Tuning { rx, tx: none }
  }

  Tuning { rx, tx: Signal { frequency: read_frequency(settings.tx, "TX"), tone } }
}

fn read_frequency(text: Str, direction: Str) -> Frequency {
  if text.is_blank() {
    fail Unreadable { reason: "The {direction} frequency is missing." }
  }

  frequency.read(text) else fail Unreadable {
    reason: "{direction} “{text}” isn't a frequency in MHz, such as 168.0500.",
  }
}

fn read_tone(text: Str, direction: Str) -> Tone {
  tone.read(text)
    else fail Unreadable { reason: "{direction} tone “{text}” isn't a tone such as 110.9 or D023." }
}

// The cells that aren't blank. A purpose or a mode can be spread over several columns.
fn Row.cells_under(self, column: Column) -> List<Text> {
  var found = List<Text>()
  for at, cell in @cells {
    if @layout.column_at(at) == column and not cell.is_empty() { found.push(cell) }
  }

  found
}

fn Row.cell(self, column: Column) -> Text { @cells_under(column).join(" · ") }

// A spreadsheet has a row for an empty slot, with nothing in it but its number.
fn Row.is_vacant(self) -> Bool {
  @cells.count(cell => cell != "") == (if @cell(:number).to_int() is none { 0 } else { 1 })
}

fn Row.number(self, after: Int) -> Int {
  text = @cell(:number)
  if text.is_empty() { return after + 1 }
  if u32.of(text.to_int() else 0) is some(number) and number >= 1 { return number }
  fail Unreadable { reason: "“{text}” isn't a slot number." }
}

fn Row.kind(self) -> Kind {
  is_ticked = match @cell(:locked).lower_ascii()[..] {
    "" | "no" | "n" | "false" | "0" => false
    "yes" | "y" | "x" | "true" | "1" | "locked" => true
    else => fail Unreadable { reason: "Under “Locked”, write “yes” or leave a blank." }
  }

  match @cell(:kind).lower_ascii()[..] {
    "repeater" if is_ticked => fail Unreadable {
      reason: "A repeater can't be locked. Clear its lock, or its kind if it's a channel.",
    }
    "repeater" => :repeater
    "locked" | "emergency" => :locked
    "" | "channel" => if is_ticked { :locked } else { :channel }
    else => fail Unreadable {
      reason: "“{@cell(:kind)}” isn't a kind. Write “locked” or “repeater”, or leave a blank.",
    }
  }
}

// There's no telling a tone, a slot or a lock from anything else without its heading.
fn Row.require_known_columns(self) {
  for at, cell in @cells {
    if cell.is_empty() or @layout.column_at(at) != :unknown { continue }

    heading = @layout.headings.get(at)
      else fail Unreadable { reason: "This line has more cells than there are columns." }
    place = if heading.is_empty() { "column {at + 1}" } else { "the “{heading}” column" }
    fail Unreadable {
      reason: "“{cell}” in {place} might be a tone, a slot or a lock. "
        + "Call that column “RX tone”, “TX tone”, “Slot” or “Kind”, or else “Unused”.",
    }
  }
}

// One separator too many is enough to put a tone or a lock among the notes.
fn Row.require_plain_notes(self) {
  for at, cell in @cells {
    if @layout.column_at(at) is :purpose | :ignored {
      require_plain_note(cell, @layout.headings[at])
    }
  }
}

pub fn require_plain_note(note: Str, heading: Str) {
  if looks_like_a_setting(note) {
    fail Unreadable {
      reason: "“{note}” looks like a tone or a lock, but it's under “{heading}”. Move it, or reword it.",
    }
  }
}

// "D1" and "100" could be tones, but are far likelier to be a division and a unit.
fn looks_like_a_setting(note: Str) -> Bool {
  note.lower_ascii() == "locked" or (note.size > 3 and (tone.read(note) else :off) != :off)
}

fn Row.require_analog(self) {
  for mode in @cells_under(:mode) {
    if mode.lower_ascii() is not "a" | "analog" | "fm" | "nfm" | "n" | "w" {
      fail Unreadable { reason: "Only analog FM can be traced, and this mode is “{mode}”." }
    }
  }
}
