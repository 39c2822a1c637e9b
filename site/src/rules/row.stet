// Reads one line of a list. Each tone, slot and lock in it is used, or else the line is refused.
import unicode
import ./air { Receiver, Repeater, Signal, Tuning }
import ./channel { Channel, Listed, Settings, settings_of }
import ./columns { Column, Layout, Unreadable }
import ./frequency { Frequency }
import ./tone { Tone }

// A line's cells, and what each of them holds. Its `zone` may have been named by a line above.
pub data Row { line: Size, cells: List<Text>, layout: Layout, zone: Text = "" }

// A spreadsheet has a row for an empty slot, with nothing in it but its number and zone.
pub type Content = blank | empty_slot(Int) | channel(Listed) | repeater(Repeater)

type Kind = channel | locked | repeater

// `after` is the last slot above this line in its zone, which a channel with no number follows.
pub fn Row.read(self, after: Int) -> Content {
  claim if succeeds { @says(result) }
  claim if succeeds and result is :blank | :empty_slot(_) { @is_vacant() }
  claim if succeeds and result is :channel(listed) and @lacks(:number) {
    listed.number == after + 1
  }

  if @is_blank() { return :blank }

  @require_nothing_hidden()
  if @is_empty_slot() { return :empty_slot(@number(after)) }

  (name, kind) = (@cell(:name), @kind())
  tuning = read_tuning(Settings {
    rx: @cell(:rx),
    rx_tone: @cell(:rx_tone),
    tx: @cell(:tx),
    tx_tone: @cell(:tx_tone),
  })

  if @may_end_in_tx() {
    fail Unreadable {
      reason: "“{@cell(:rx_tone)}” might be the TX frequency. If so, leave a blank for the RX tone "
        + "before it. If it's a tone, write “none” for TX.",
    }
  }

  if name.is_empty() { fail Unreadable { reason: "This line needs a name." } }
  if kind == :repeater { return :repeater(@repeater(name, tuning)) }
  if @cell(:number) == "" and name.to_int() is not none and @layout.may_number_by_name() {
    fail Unreadable {
      reason: "“{name}” might be a name or a slot. Call its column “Name” or “Slot”.",
    }
  }

  channel = Channel { name, tuning, purpose: @purpose(), is_locked: kind == :locked }
  :channel(Listed { number: @number(after), channel, zone: @zone })
}

pub fn Row.is_blank(self) -> Bool { @cells.all(cell => cell == "") }

pub fn Row.has_number(self) -> Bool { @cell(:number) != "" }

// A repeater is in no zone, so its cell is passed over.
pub fn Row.named_zone(self) -> Text? {
  name = @cell(:zone)
  if name == "" or @cell(:kind).lower_ascii() == "repeater" { none } else { name }
}

pub fn Row.is_channel(self) -> Bool {
  content = @read(after: 0) catch _ { return false }
  content is :channel(_)
}

// Every cell that isn't blank agrees with the content, which has no setting or lock of its own.
pub spec fn Row.says(self, content: Content) -> Bool {
  (every at, cell in @cells { cell == "" or agrees(@layout.column_at(at), cell, content) })
    and match content {
      :channel(listed) => @invents_nothing_in(listed.channel.tuning)
        and (if listed.channel.is_locked { @has_lock() })
        and listed.zone == @zone
      :repeater(it) =>
        @invents_nothing_in(Tuning { rx: it.input, tx: it.output }) and not @lacks(:kind)
      :blank | :empty_slot(_) => true
    }
}

spec fn Row.has_lock(self) -> Bool {
  any at, cell in @cells {
    (@layout.column_at(at) == :kind and is_lock_word(cell))
      or (@layout.column_at(at) == :locked and is_tick(cell))
  }
}

pub spec fn Row.is_vacant(self) -> Bool {
  every at, cell in @cells {
    cell == ""
      or @layout.column_at(at) == :number
      or (@layout.column_at(at) == :zone and not @lacks(:number))
  }
}

spec fn Row.lacks(self, column: Column) -> Bool {
  every at, cell in @cells { cell == "" or @layout.column_at(at) != column }
}

spec fn Row.invents_nothing_in(self, tuning: Tuning) -> Bool {
  not @lacks(:rx)
    and (if @lacks(:rx_tone) { tuning.rx.tone == :off })
    and (if tuning.tx is some(sent) {
      not @lacks(:tx) and (if @lacks(:tx_tone) { sent.tone == :off })
    })
}

spec fn agrees(column: Column, cell: Str, content: Content) -> Bool {
  match content {
    :blank => false
    :empty_slot(slot) => (column == :number and cell.to_int() == slot)
      or (column == :zone and is_plain_zone_cell(cell))
    :channel(listed) => match column {
      :number => cell.to_int() == listed.number
      :kind => if is_lock_word(cell) {
        listed.channel.is_locked
      } else {
        cell.lower_ascii() == "channel"
      }
      :locked => if is_tick(cell) { listed.channel.is_locked } else { is_no(cell) }
      else => describes(column, cell, listed.channel.name, listed.channel.tuning)
    }
    :repeater(it) => match column {
      :kind => cell.lower_ascii() == "repeater"
      :locked => is_no(cell)
      else => describes(column, cell, it.name, Tuning { rx: it.input, tx: it.output })
    }
  }
}

spec fn describes(column: Column, cell: Str, name: Str, tuning: Tuning) -> Bool {
  match column {
    :name => cell == name
    :rx => frequency.read(cell) == tuning.rx.frequency
    :rx_tone => tone.read(cell) == tuning.rx.tone
    :tx => if tuning.tx is some(sent) {
      frequency.read(cell) == sent.frequency
    } else {
      is_no_tx(cell)
    }
    :tx_tone => tone.read(cell) == (tuning.tx?.tone else :off)
    :mode => is_analog(cell)
    :nac => tone.read(cell) == Tone.off
    :purpose | :ignored => not looks_like_a_setting(cell)
    :zone => is_plain_zone_cell(cell)
    :number | :kind | :locked | :unknown => false
  }
}

// Reads a channel's settings, from a list or from a form. A blank TX means that it only receives.
pub fn read_tuning(settings: Settings) -> Tuning {
  claim if succeeds { result.has_standard_tones() }

  rx = Receiver {
    frequency: read_frequency(settings.rx, "RX"),
    tone: read_tone(settings.rx_tone, "RX"),
  }

  tone = read_tone(settings.tx_tone, "TX")
  if is_no_tx(settings.tx) {
    if tone != :off {
      fail Unreadable {
        reason: "There's a TX tone but no TX frequency. Add the frequency, or clear the tone.",
      }
    }

    return Tuning { rx, tx: none }
  }

  Tuning { rx, tx: Signal { frequency: read_frequency(settings.tx, "TX"), tone } }
}

// The four settings mean exactly this tuning, and are accepted unless a tone isn't standard.
pub spec fn spell(settings: Settings, tuning: Tuning) -> Bool {
  describes(:rx, settings.rx, "", tuning)
    and describes(:rx_tone, settings.rx_tone, "", tuning)
    and describes(:tx, settings.tx, "", tuning)
    and describes(:tx_tone, settings.tx_tone, "", tuning)
    and (if tuning.has_standard_tones() { read_tuning(settings) returns found and found == tuning })
}

// That's so wherever a tuning is shown.
pub proof fn tuning_reads_back(tuning: Tuning) {
  claim spell(settings_of(tuning), tuning)

  frequency.reads_back(tuning.rx.frequency)
  tone.reads_back(tuning.rx.tone)
  tone.reads_back(:off)
  if tuning.tx is some(sent) {
    frequency.reads_back(sent.frequency)
    tone.reads_back(sent.tone)
  }
}

fn read_frequency(text: Str, direction: Str) -> Frequency {
  if text.is_blank() {
    fail Unreadable { reason: "The {direction} frequency is missing." }
  }

  frequency.read(text) else fail Unreadable {
    reason: "{direction} “{text}” isn't a frequency in MHz, such as 168.0500.",
  }
}

fn read_tone(text: Str, direction: Str) -> Tone {
  found = tone.read(text)
    else fail Unreadable { reason: "{direction} tone “{text}” isn't a tone such as 110.9 or D023." }
  if not found.is_standard() {
    fail Unreadable {
      reason: "{direction} tone “{text}” isn't a standard tone. "
        + "Correct it, or move it if it's a frequency.",
    }
  }

  if found != :off and is_written_as_a_frequency(text) {
    fail Unreadable {
      reason: "{direction} tone “{text}” looks like a frequency. "
        + "Move it, or write it as {found.show()}.",
    }
  }

  found
}

// 156.7000 has a tone's value, but nobody writes a tone with more digits than 110.90 has.
fn is_written_as_a_frequency(text: Str) -> Bool {
  claim if result { text.size > 6 }

  text.trim().size > 6 and frequency.read(text) is not none
}

// "TAC 3, 151.4, 151.4" stops short of its TX, at a tone that's also in the VHF band.
fn Row.may_end_in_tx(self) -> Bool {
  (@layout.columns.find(:tx) else 0) >= @cells.size
    and frequency.read(@cell(:rx_tone)) is some(hertz)
    and 136_000_000 <= hertz <= 174_000_000
}

fn Row.cell(self, column: Column) -> Text {
  claim if not columns.may_repeat(column) {
    every at, cell in @cells {
      if @layout.column_at(at) == column { cell == result }
    }
  }

  claim if @lacks(column) { result == "" }

  at = @layout.columns.find(column) else return ""
  @cells.get(at) else ""
}

fn Row.is_empty_slot(self) -> Bool {
  for at, cell in @cells {
    if cell != "" and @layout.column_at(at) is not :number | :zone { return false }
  }

  @has_number()
}

// A purpose can be spread over several columns.
fn Row.purpose(self) -> Text {
  var parts = List<Text>()
  for at, cell in @cells {
    if cell != "" and @layout.column_at(at) == :purpose { parts.push(cell) }
  }

  parts.join(" · ")
}

fn Row.number(self, after: Int) -> Int {
  text = @cell(:number)
  if text.is_empty() { return after + 1 }
  if u32.of(text.to_int() else 0) is some(number) and number >= 1 { return number }
  fail Unreadable { reason: "“{text}” isn't a slot number." }
}

fn Row.kind(self) -> Kind {
  (word, is_ticked) = (@cell(:kind), is_tick(@cell(:locked)))
  if not is_ticked and not is_no(@cell(:locked)) {
    fail Unreadable { reason: "Under “Locked”, write “yes” or leave a blank." }
  }

  if is_lock_word(word) { return :locked }

  match word.lower_ascii()[..] {
    "repeater" if is_ticked => fail Unreadable {
      reason: "A repeater can't be locked. Clear its lock, or its kind if it's a channel.",
    }
    "repeater" => :repeater
    "" | "channel" => if is_ticked { :locked } else { :channel }
    else => fail Unreadable {
      reason: "“{word}” isn't a kind. Write “locked” or “repeater”, or leave a blank.",
    }
  }
}

fn Row.repeater(self, name: Str, tuning: Tuning) -> Repeater {
  if @cell(:number) != "" {
    fail Unreadable {
      reason: "A repeater takes no slot. Clear its number, or its kind if it's a channel.",
    }
  }

  output = tuning.tx else fail Unreadable { reason: "A repeater needs a TX frequency." }
  Repeater { name, input: tuning.rx, output }
}

// Looks through the cells that no setting is read from.
fn Row.require_nothing_hidden(self) {
  claim succeeds == every at in 0..@cells.size { @hides_nothing_at(at) }

  for at, cell in @cells {
    if cell == "" { continue }

    match @layout.column_at(at) {
      :unknown => fail Unreadable { reason: @why_unknown(at) }
      :purpose | :ignored => require_plain_note(cell, @layout.headings[at])
      :zone => require_plain_zone_cell(cell, @layout.headings[at])
      :mode if not is_analog(cell) => fail Unreadable {
        reason: "Only analog FM can be traced, and this mode is “{cell}”.",
      }
      :nac if tone.read(cell) != Tone.off => fail Unreadable {
        reason: "Only analog FM can be traced, and “{cell}” under “{@layout.headings[at]}” means "
          + "that this is digital.",
      }
      else => {}
    }
  }
}

spec fn Row.hides_nothing_at(self, at: Size) -> Bool {
  require at < @cells.size

  (cell, column) = (@cells[at], @layout.column_at(at))
  cell == ""
    or (column != :unknown
      and (if column is :purpose | :ignored { not looks_like_a_setting(cell) })
      and (if column == :zone { is_plain_zone_cell(cell) })
      and (if column == :mode { is_analog(cell) })
      and (if column == :nac { tone.read(cell) == Tone.off }))
}

// There's no telling a tone, a slot or a lock from anything else without its heading.
fn Row.why_unknown(self, at: Size) -> Text {
  heading = @layout.headings.get(at) else return "This line has more cells than there are columns."
  place = if heading.is_empty() { "column {at + 1}" } else { "the “{heading}” column" }
  "“{@cells[at]}” in {place} might be a tone, a slot or a lock. "
    + "Call that column “RX tone”, “TX tone”, “Slot” or “Kind”, or else “Unused”."
}

// One separator too many is enough to put a tone or a lock among the notes.
pub fn require_plain_note(note: Str, heading: Str) {
  if looks_like_a_setting(note) {
    fail Unreadable {
      reason: "“{note}” looks like a tone or a lock, but it's under “{heading}”. "
        + "Move it, or reword it.",
    }
  }
}

// The whole rule for naming a zone of the visitors' radio, in their list or on the page. People
// write "the same as above" with all sorts of marks, and slots are at stake, so no mark will do.
pub fn require_zone_name(name: Str) {
  claim succeeds == can_name_a_zone(name)

  require_plain_zone_cell(name, "Zone")
  if not has_letter_or_digit(name) {
    fail Unreadable { reason: "A zone's name needs a letter or a digit. Write the name out." }
  }
}

spec fn can_name_a_zone(name: Str) -> Bool {
  is_plain_zone_cell(name) and has_letter_or_digit(name)
}

// No line of either list can hide a setting under Zone, or start a zone with a quotation mark.
fn require_plain_zone_cell(cell: Str, heading: Str) {
  claim succeeds == is_plain_zone_cell(cell)

  require_plain_note(cell, heading)
  if is_ditto_mark(cell) {
    fail Unreadable { reason: "A ditto mark can't name a zone. Write the name out." }
  }
}

pub spec fn is_plain_zone_cell(cell: Str) -> Bool {
  not looks_like_a_setting(cell) and not is_ditto_mark(cell)
}

fn is_ditto_mark(cell: Str) -> Bool { cell is "\"" | "“" | "”" }

// Modifier letters are left out, since some look just like an apostrophe or a ditto mark.
fn has_letter_or_digit(name: Str) -> Bool {
  name.chars.any(character => {
    kind = unicode.category(character)
    kind != :modifier_letter and kind.label[0] is 'L' | 'N'
  })
}

// "D1" and "100" could be tones, but are far likelier to be a division and a unit.
pub fn looks_like_a_setting(note: Str) -> Bool {
  note.lower_ascii() == "locked" or (note.size > 3 and (tone.read(note) else :off) != :off)
}

fn is_lock_word(cell: Str) -> Bool { cell.lower_ascii() is "locked" | "emergency" }

fn is_tick(cell: Str) -> Bool {
  cell.lower_ascii() is "yes" | "y" | "x" | "true" | "1" | "locked"
}

fn is_no(cell: Str) -> Bool { cell.lower_ascii() is "" | "no" | "n" | "false" | "0" }

fn is_no_tx(cell: Str) -> Bool {
  cell.trim().lower_ascii() is "" | "none" | "-" | "n/a" | "rx only"
}

fn is_analog(mode: Str) -> Bool {
  mode.lower_ascii() is "a" | "analog" | "fm" | "nfm" | "n" | "w"
}
