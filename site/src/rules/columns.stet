// Works out what each column of a pasted list holds, from its heading.
import ./frequency

pub type Column =
  | number
  | name
  | rx
  | rx_tone
  | tx
  | tx_tone
  | kind
  | locked
  | mode
  | purpose
  | ignored

// The order of the columns in a list that has no headings.
pub const usual: List<Column> = [:name, :rx, :rx_tone, :tx, :tx_tone, :kind, :purpose]

// Why a line can't be read, as a sentence for the person who pasted it.
pub data Unreadable { reason: Text }

const receive_words: List<Text> = ["rx", "receive", "rcv"]
const transmit_words: List<Text> = ["tx", "transmit", "xmit"]

const tone_words = words_of(
  "tone tones ctcss cxcss dcs dtcs pl tpl dpl qt dqt cg guard nac code squelch encode decode enc dec"
)

const frequency_words: List<Text> = ["f", "freq", "frequency", "mhz", "n", "or", "w"]

// A channel could be called "RX 2", so a row that has a frequency in it is never taken for
// headings.
pub fn is_heading_row(cells: [Text]) -> Bool {
  cells.all(cell => frequency.read(cell) is none) and cells.any(cell => column_for(cell) == :rx)
}

// A tone that was passed over would make channels look compatible when they aren't, so a heading
// that might be a tone's has to be understood.
pub fn read(headings: [Text]) -> List<Column> {
  // "Channel" holds the names, unless another column does.
  has_two_names = headings.count(heading => column_for(heading) == :name) > 1
  var found = List<Column>()
  for heading in headings {
    is_numbering = has_two_names and heading.equals_no_case_ascii("channel")
    column: Column = if is_numbering { :number } else { column_for(heading) }
    if column == :ignored and mentions_tone(words_of(heading)) {
      fail Unreadable {
        reason: "Call the “{heading}” column “RX tone” or “TX tone”, or remove it.",
      }
    }

    if column is not :ignored | :purpose | :mode and found.has(column) {
      fail Unreadable { reason: "The “{heading}” column repeats an earlier one. Keep one of them." }
    }

    found.push(column)
  }

  if not found.has(:name) or not found.has(:tx) {
    fail Unreadable { reason: "The headings need to include “Name”, “RX” and “TX”." }
  }

  found
}

fn column_for(heading: Str) -> Column {
  words = words_of(heading)
  receives = words.any(word => receive_words.has(word))
  transmits = words.any(word => transmit_words.has(word))
  if words.has("mode") and not mentions_tone(words) { return :mode }
  if receives == transmits { return plain_column_for(heading.trim(), words) }
  if mentions_tone(words) {
    return if receives { :rx_tone } else { :tx_tone }
  }

  // "TX power" names a direction too, so every other word has to be about frequency.
  if words.count(word => not frequency_words.has(word)) > 1 { return :ignored }
  if receives { :rx } else { :tx }
}

fn plain_column_for(heading: Str, words: [Text]) -> Column {
  if heading == "#" { return :number }
  if heading.ends_with("#") and words.has("channel") { return :number }

  match words.join(" ")[..] {
    "slot" | "ch" | "no" | "number" | "ch no" | "channel no" | "channel number" => :number
    "name" | "channel" | "ch name" | "label" | "alias" => :name
    "kind" => :kind
    "locked" | "lock" | "emergency" => :locked
    "use" | "purpose" | "function" | "assignment" | "remarks" | "notes" | "comment" => :purpose
    else => if words.has("channel") and words.has("name") { :name } else { :ignored }
  }
}

fn mentions_tone(words: [Text]) -> Bool { words.any(word => tone_words.has(word)) }

// A heading's words in lower case. "RXFreq" has two, just as "RX Freq" has.
fn words_of(heading: Str) -> List<Text> {
  var letters = ""
  for byte in heading.lower_ascii().bytes {
    if byte is 'a'..='z' { letters.push(byte) } else { letters.push(' ') }
  }

  letters.replace("rx", " rx ").replace("tx", " tx ").words().list().map(word => "{word}")
}
