// Works out what each column of a pasted list holds, from its heading.
import ./frequency

pub type Column =
  | zone
  | number
  | name
  | rx
  | rx_tone
  | tx
  | tx_tone
  | kind
  | locked
  | mode
  // A digital channel's access code, so a line that has one is refused.
  | nac
  | purpose
  // Its heading is about something that isn't compared, such as power.
  | ignored
  // It could hold anything, so a line that has something in it is refused.
  | unknown

// What each column holds, and what the list calls it.
pub type Layout { pub readonly columns: List<Column>, pub readonly headings: List<Text> }
  claim @headings.size == @columns.size
  // No setting has two columns, of which only one would be read.
  claim every later in 0..@columns.size {
    every earlier in 0..later {
      @columns[earlier] != @columns[later] or may_repeat(@columns[later])
    }
  }

pub fn may_repeat(column: Column) -> Bool {
  column is :ignored | :unknown | :purpose | :mode | :nac
}

// The order of the columns in a list that has no headings.
pub fn usual() -> Layout {
  Layout {
    columns: [:name, :rx, :rx_tone, :tx, :tx_tone, :kind, :purpose],
    headings: ["Name", "RX", "RX tone", "TX", "TX tone", "Kind", "Use"],
  }
}

// The columns of the finished list's file.
pub fn downloaded(has_zones: Bool) -> Layout {
  if has_zones {
    return Layout {
      columns: [:zone, :number, :name, :rx, :rx_tone, :tx, :tx_tone, :kind, :purpose],
      headings: ["Zone", "Slot", "Name", "RX", "RX tone", "TX", "TX tone", "Kind", "Use"],
    }
  }

  Layout {
    columns: [:number, :name, :rx, :rx_tone, :tx, :tx_tone, :kind, :purpose],
    headings: ["Slot", "Name", "RX", "RX tone", "TX", "TX tone", "Kind", "Use"],
  }
}

pub fn Layout.column_at(self, at: Size) -> Column { @columns.get(at) else :unknown }

// Lists put either names or slot numbers under "Channel".
pub fn Layout.may_number_by_name(self) -> Bool {
  @columns.find(:name) is some(at) and words_of(@headings[at]) == ["channel"]
}

pub fn Layout.unused_headings(self) -> List<Text> {
  var found = List<Text>()
  for at, heading in @headings {
    if @column_at(at) is :ignored | :unknown and not heading.is_empty() { found.push(heading) }
  }

  found
}

// Why a line can't be read, as a sentence for the person who pasted it.
pub data Unreadable { reason: Text }

const receive_words: List<Text> = ["rx", "receive", "rcv"]
const transmit_words: List<Text> = ["tx", "transmit", "xmit"]

const analog_tone_words = words_of("tone tones ctc ctcss cxcss dcs dtcs pl tpl dpl qt dqt cg guard")
const tone_words = analog_tone_words + words_of("nac code squelch encode decode enc dec")

// Only a column that's about one of these is passed over. "Unused" lets any column be made one.
const other_subjects = words_of(
  "zone group grp bank power pwr bandwidth bw width wide narrow spacing step scan skip timeout tot "
    + "owner agency license callsign color colour unused"
)

const zone_headings = ["zone", "zone grp", "group", "bank"].flat_map(
  subject => ["", " name", " no", " number"].map(ending => "{subject}{ending}")
)

// These can go with such a subject, as in "TX power level", and don't change it.
const qualifiers = words_of("rx tx transmit receive name no number level list add khz w watts")

const frequency_words: List<Text> = ["f", "freq", "frequency", "mhz", "n", "or", "w"]

// A channel could be called "RX 2", so a row that has a frequency in it is never taken for
// headings.
pub fn is_heading_row(cells: [Text]) -> Bool {
  cells.all(cell => frequency.read(cell) is none) and cells.any(cell => column_for(cell) == :rx)
}

// A tone that was passed over would make channels look compatible when they aren't, so a heading
// that might be a tone's has to be understood.
pub fn read(headings: [Text]) -> Layout {
  // "Channel" holds the names, unless another column does.
  has_two_names = headings.count(heading => column_for(heading) == :name) > 1
  var found = List<Column>()
  for heading in headings {
    is_numbering = has_two_names and heading.equals_no_case_ascii("channel")
    var column: Column = if is_numbering { :number } else { column_for(heading) }
    if column == :zone and found.has(:zone) { column = :ignored }
    if column == :unknown and mentions_tone(words_of(heading)) {
      fail Unreadable {
        reason: "Call the “{heading}” column “RX tone” or “TX tone”, or remove it.",
      }
    }

    if not may_repeat(column) and found.has(column) {
      fail Unreadable { reason: "The “{heading}” column repeats an earlier one. Keep one of them." }
    }

    found.push(column)
  }

  if not found.has(:name) or not found.has(:tx) {
    fail Unreadable { reason: "The headings need to include “Name”, “RX” and “TX”." }
  }

  Layout { columns: found, headings }
}

fn column_for(heading: Str) -> Column {
  words = words_of(heading)
  if zone_headings.has(words.join(" ")) { return :zone }
  if is_about_something_else(words) { return :ignored }
  if words.has("nac") and not words.any(word => analog_tone_words.has(word)) { return :nac }

  receives = words.any(word => receive_words.has(word))
  transmits = words.any(word => transmit_words.has(word))
  if words.has("mode") and not mentions_tone(words) { return :mode }
  if receives == transmits { return plain_column_for(heading.trim(), words) }
  if mentions_tone(words) {
    return if receives { :rx_tone } else { :tx_tone }
  }

  // "TX offset" names a direction too, so every other word has to be about frequency.
  if words.count(word => not frequency_words.has(word)) > 1 { return :unknown }
  if receives { :rx } else { :tx }
}

fn plain_column_for(heading: Str, words: [Text]) -> Column {
  if heading == "#" { return :number }
  if heading.ends_with("#") and words.has("channel") { return :number }

  match words.join(" ")[..] {
    "slot" | "ch" | "no" | "number" | "ch no" | "channel no" | "channel number" => :number
    "slot no" | "slot number" => :number
    "name" | "channel" | "ch name" | "label" | "alias" => :name
    "kind" => :kind
    "locked" | "lock" | "emergency" => :locked
    "use" | "purpose" | "function" | "assignment" | "remarks" | "notes" | "comment" => :purpose
    "note" | "comments" | "description" => :purpose
    else => if words.has("channel") and words.has("name") { :name } else { :unknown }
  }
}

fn is_about_something_else(words: [Text]) -> Bool {
  words.any(word => other_subjects.has(word))
    and words.all(word => other_subjects.has(word) or qualifiers.has(word))
}

fn mentions_tone(words: [Text]) -> Bool { words.any(word => tone_words.has(word)) }

// A heading's words in lower case. "RXFreq" has two, just as "RX Freq" has.
fn words_of(heading: Str) -> List<Text> {
  var letters = ""
  for byte in heading.lower_ascii().bytes {
    if byte is 'a'..='z' { letters.push(byte) } else { letters.push(' ') }
  }

  letters.replace("rx", " rx ").replace("tx", " tx ").words().list().map(word => "{word}")
}
