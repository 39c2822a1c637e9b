// The reprogramming list in a technician's words, and the finished list as a file.
import csv
import ./channel { Channel, Listed, settings_of }
import ./radio { Change }

pub table Task | label: Str {
  add          | "Add"
  erase        | "Erase"
  replace      | "Replace"
  retune       | "Retune"
  rename       | "Rename"
  // Only the channel's purpose or lock differs, and a radio stores neither.
  nothing      | "No entry"
}

pub fn task_for(change: Change) -> Task {
  before = change.before else return :add
  after = change.after else return :erase
  if before.tuning == after.tuning {
    if before.name == after.name { :nothing } else { :rename }
  } else {
    if before.name == after.name { :retune } else { :replace }
  }
}

// Enough to put a channel back when the crew goes home.
pub fn describe(channel: Channel) -> Text {
  it = settings_of(channel.tuning)
  "{channel.name}, RX {it.rx} / {it.rx_tone}, TX {it.tx} / {it.tx_tone}"
}

// A file that a spreadsheet can open, and that this page can read back.
pub fn to_csv(channels: [Listed]) -> Text {
  var writer = csv.Writer.for_people(',')
  writer.write_row(["Slot", "Name", "RX", "RX tone", "TX", "TX tone", "Kind", "Use"])
  for listed in channels {
    (channel, it) = (listed.channel, settings_of(listed.channel.tuning))
    kind = if channel.is_locked { "locked" } else { "" }
    writer.write_row([
      "{listed.number}",
      channel.name,
      it.rx,
      it.rx_tone,
      it.tx,
      it.tx_tone,
      kind,
      channel.purpose,
    ])
  }

  // Excel takes a file for UTF-8 only if it begins with this mark.
  "\u{feff}{writer.take_text()}"
}
