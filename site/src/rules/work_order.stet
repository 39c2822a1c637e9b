// The reprogramming list in a technician's words, and the finished list as a file.
import csv
import fields
import ./channel { Channel, Listed, Settings, settings_of }
import ./columns
import ./radio { Change, Radio }
import ./row { Row }
import ./splitting
import ./zones { Zone }

pub table Task | label: Str {
  add          | "Add"
  erase        | "Erase"
  replace      | "Replace"
  retune       | "Retune"
  rename       | "Rename"
  // Only the channel's purpose or lock differs, and a radio stores neither.
  nothing      | "No entry"
}

pub fn task_for(change: Change) -> Task {
  // Nobody is told to leave a slot's settings alone when they have to change.
  claim if result is :rename | :nothing { change.before?.tuning == change.after?.tuning }
  claim (result == :erase) == (change.after is none)

  after = change.after else return :erase
  before = change.before else return :add
  if before.tuning == after.tuning {
    if before.name == after.name { :nothing } else { :rename }
  } else {
    if before.name == after.name { :retune } else { :replace }
  }
}

// Enough to put a channel back when the crew goes home.
pub fn describe(channel: Channel) -> Text {
  it = settings_of(channel.tuning)
  "{channel.name}, RX {it.rx} / {it.rx_tone}, TX {it.tx} / {it.tx_tone}"
}

// A row of either table on the sheet.
pub data Line { slot: Int, task: Text, name: Text, settings: Settings, note: Text }
pub Line is fields.Fields

// Someone who keys in the line's four settings gets exactly this channel's.
spec fn Line.shows(self, slot: Int, channel: Channel) -> Bool {
  @slot == slot and @name == channel.name and row.spell(@settings, channel.tuning)
}

spec fn Line.is_for(self, change: Change) -> Bool {
  @slot == change.slot
    and @task == task_for(change).label
    and (if change.after is some(channel) { @shows(change.slot, channel) })
}

pub fn change_lines(changes: [Change]) -> List<Line> {
  claim result.size == changes.size
  claim every at, change in changes { result[at].is_for(change) }

  changes.map(change => change_line(change))
}

fn change_line(change: Change) -> Line {
  claim result.is_for(change)

  if change.after is some(channel) {
    proof row.tuning_reads_back(channel.tuning)
  }

  Line {
    slot: change.slot,
    task: task_for(change).label,
    name: change.after?.name else "",
    settings: change.after.map(it => settings_of(it.tuning)) else channel.blank_settings,
    note: change.before.map(was => describe(was)) else "Empty",
  }
}

pub fn finished_lines(radio: Radio) -> List<Line> {
  claim result.size == radio.channels().size
  claim every at, listed in radio.channels() {
    result[at] == finished_line(listed, radio.is_changed(listed.number))
  }

  radio.channels().map(listed => finished_line(listed, radio.is_changed(listed.number)))
}

fn finished_line(listed: Listed, is_changed: Bool) -> Line {
  claim result.shows(listed.number, listed.channel)
  claim result.note.ends_with("Locked") == listed.channel.is_locked

  proof row.tuning_reads_back(listed.channel.tuning)
  Line {
    slot: listed.number,
    task: "",
    name: listed.channel.name,
    settings: settings_of(listed.channel.tuning),
    note: note_for(is_changed, listed.channel.is_locked),
  }
}

table note_for(is_changed: Bool, is_locked: Bool) -> Str {
  true  | true  => "Changed, Locked"
  true  | false => "Changed"
  false | true  => "Locked"
  false | false => ""
}

// A file that a spreadsheet can open, and that this page can read back.
pub fn to_csv(all: [Zone]) -> Text {
  has_zones = all.any(zone => zone.name != "")
  var writer = csv.Writer.for_people(',')
  writer.write_row(columns.downloaded(has_zones).headings)
  for zone in all {
    // An empty slot keeps an empty zone in the file.
    if has_zones and zone.channels.is_empty() { writer.write_row([guarded(zone.name), "1"]) }
    for listed in zone.channels {
      cells = cells_of(listed, zone: if has_zones { zone.name } else { none })
      writer.write_row(cells.map(cell => guarded(cell)))
    }
  }

  // Excel takes a file for UTF-8 only if it begins with this mark.
  "\u{feff}{writer.take_text()}"
}

// Once it's quoted, a cell that starts with a comma would look like a ditto mark. A no-break space
// tells them apart, and is trimmed when the file is read.
fn guarded(cell: Str) -> Text {
  if splitting.follows_a_ditto_mark(cell, ',') { "\u{a0}{cell}" } else { cell }
}

fn cells_of(listed: Listed, zone: Text?) -> List<Text> {
  (channel, it) = (listed.channel, settings_of(listed.channel.tuning))
  kind = if channel.is_locked { "locked" } else { "" }
  var cells: List<Text> = [
    "{listed.number}",
    channel.name,
    it.rx,
    it.rx_tone,
    it.tx,
    it.tx_tone,
    kind,
    channel.purpose,
  ]
  if zone is some(name) { cells.insert(0, name) }
  cells
}

// A line of the file is accepted, as the same slot, name, frequencies, tones and lock.
pub proof fn line_reads_back(listed: Listed, zone: Text?, line: Size, after: Int) {
  require 1 <= listed.number <= 999 and listed.channel.name != ""
  require listed.channel.tuning.has_standard_tones()
  require not row.looks_like_a_setting(listed.channel.purpose)
  require if zone is some(name) { row.is_plain_zone_cell(name) }
  claim Row {
    line,
    cells: cells_of(listed, zone),
    layout: columns.downloaded(zone is not none),
  }.read(after) is :channel(found)
    and found.number == listed.number
    and found.channel.name == listed.channel.name
    and found.channel.tuning == listed.channel.tuning
    and found.channel.is_locked == listed.channel.is_locked

  row.tuning_reads_back(listed.channel.tuning)
  int_reads_back(listed.number, 0)
}
