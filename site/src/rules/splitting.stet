// Splits pasted text into rows of cells, each with its headings and its zone.
import csv
import unicode
import ./channel { zone_named }
import ./columns
import ./frequency
import ./row { Row }

// Why a line of the text can't be read.
pub data Problem { line: Size, reason: Text }

// A list's lines, apart from its headings and any blank ones that start it. If it has a `stop`,
// nothing below that could be trusted.
pub data Sheet {
  rows: List<Row> = [],
  zones: List<Text> = [],
  ignored_headings: List<Text> = [],
  stop: Problem? = none,
}

pub fn sheet_of(text: Str) -> Sheet {
  separator = separator_of(text)
  leniency = csv.Leniency { quotes: :allow_bare, trim_around_quotes: true }
  repaired = csv.repair(text, separator, leniency)
  var reader =
    csv.reader_with_blank_lines(repaired.strip_prefix("\u{feff}") else repaired, separator)
  var sheet = Sheet {}, layout = columns.usual(), has_started = false
  loop {
    has_row = reader.next() catch e {
      return sheet.stopped(e.line, "Check the quotation marks from here on.")
    }

    if not has_row { return sheet }
    if reader.row.any(cell => swallows_a_line(cell)) {
      reason = "A quotation mark here runs on into the lines below. Close it, or remove it."
      return sheet.stopped(reader.line, reason)
    }

    if reader.row.any(cell => follows_a_ditto_mark(cell, separator)) {
      reason =
        "A quotation mark stands alone here. If it means “the same as above”, write that out."
      return sheet.stopped(reader.line, reason)
    }

    cells = reader.row.map(cell => "{unicode.trim(csv.unescape_formula(cell))}")
    has_started = has_started or cells.any(cell => cell != "")
    if not has_started { continue }

    if columns.is_heading_row(cells) {
      layout = columns.read(cells) catch e { return sheet.stopped(reader.line, e.reason) }
      sheet.ignored_headings += layout.unused_headings()
    } else {
      sheet.add(Row { line: reader.line, cells, layout: copy layout })
    }
  }
}

// A row that names no zone continues the one above.
fn Sheet.add(edit self, take row: Row) {
  row.zone = @rows.last()?.zone else ""
  if row.named_zone() is some(name) and name != row.zone {
    row.zone = zone_named(name, @zones) else name
    if not @zones.has(row.zone) { @zones.push(row.zone) }
  }

  @rows.push(row)
}

fn Sheet.stopped(take self, line: Size, reason: Str) -> Sheet {
  Sheet { ..self, stop: Problem { line, reason } }
}

// Cells from a spreadsheet have tabs between them, and may have any number of commas in them.
fn separator_of(text: Str) -> csv.Separator {
  first_line = text.trim().cut('\n').0
  if first_line.has('\t') and not first_line.contains(",\t") {
    '\t'
  } else {
    csv.guess_separator(text)
  }
}

// All that's between two quotation marks is one cell, even if they were meant as ditto marks. A
// note can run over several lines too, but those don't look like a channel's.
fn swallows_a_line(cell: Str) -> Bool {
  var text = cell.replace("\r", "\n")
  for separator in [";", "\t", "|"] { text = text.replace(separator, ",") }

  text.has('\n') and text.lines().any(line => {
    line.has(',') and line.split(',').list().any(piece => frequency.read(piece) is not none)
  })
}

// A ditto mark is all that's in its cell, so the text that it seems to quote starts with that
// cell's end.
pub fn follows_a_ditto_mark(cell: Str, separator: csv.Separator) -> Bool {
  first = cell.bytes.first_where(byte => byte == separator or byte is not ' ' | '\t')
  first is some(byte) and (byte == separator or byte is '\r' | '\n')
}
