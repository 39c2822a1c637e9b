import fields
import json { Json }
import unicode
import ./air { Tuning }
import ./frequency

// `purpose` is what the channel is used for. A locked channel is one for emergencies.
pub data Channel is Json { name: Text, tuning: Tuning, purpose: Text = "", is_locked: Bool = false }

// A channel and its number in a list, which in the visitors' list is its slot in the radio. Each
// zone has its own numbers, and `zone` is empty where none is named.
pub data Listed { number: Int, channel: Channel, zone: Text = "" }

// Tells it from every other channel of its list.
pub fn Listed.id(self) -> Text {
  if @zone == "" { "{@number}" } else { "{@number} {@zone}" }
}

pub fn Listed.is_at(self, other: Listed) -> Bool { @number == other.number and @zone == other.zone }

pub fn Listed.whereabouts(self) -> Text { "in {zone_label("zone", @zone)}, slot {@number}" }

// A zone's name with `word` in front, which is "zone" as the sentence spells it. A name such as
// "Zone 2" has that already.
pub fn zone_label(word: Str, name: Str) -> Text {
  (first_word, _) = unicode.split_prefix_where(name, unicode.is_word_char)
  if unicode.equals_no_case(first_word, word) { name } else { "{word} {name}" }
}

pub fn is_same_zone(a: Str, b: Str) -> Bool { unicode.name_key(a) == unicode.name_key(b) }

// The zone with this name, as `zones` spells it.
pub fn zone_named(name: Str, zones: [Text]) -> Text? {
  zones.first_where(zone => is_same_zone(zone, name))
}

// Names that sound alike over the air, such as "Tac-2" and "TAC 2", have the same key.
pub fn name_key(name: Str) -> Text {
  var key = unicode.name_key(name)
  for mark in [" ", "\u{a0}", "-", "_", ".", "/", "#"] { key = key.replace(mark, "") }

  key
}

pub fn Channel.is_named_like(self, other: Channel) -> Bool {
  name_key(@name) == name_key(other.name)
}

// The four settings that a technician enters, as they're shown and printed.
pub data Settings { rx: Text, rx_tone: Text, tx: Text, tx_tone: Text }
pub Settings is fields.Fields

pub const blank_settings = Settings { rx: "", rx_tone: "", tx: "", tx_tone: "" }

pub fn settings_of(tuning: Tuning) -> Settings {
  Settings {
    rx: frequency.show(tuning.rx.frequency),
    rx_tone: tuning.rx.tone.show(),
    tx: tuning.tx.map(sent => frequency.show(sent.frequency)) else "none",
    tx_tone: tuning.tx.map(sent => sent.tone.show()) else "none",
  }
}

pub data Difference { setting: Text, first: Text, second: Text }

pub fn differences(first: Tuning, second: Tuning) -> List<Difference> {
  (a, b) = (settings_of(first), settings_of(second))
  all = [
    Difference { setting: "RX", first: a.rx, second: b.rx },
    Difference { setting: "RX tone", first: a.rx_tone, second: b.rx_tone },
    Difference { setting: "TX", first: a.tx, second: b.tx },
    Difference { setting: "TX tone", first: a.tx_tone, second: b.tx_tone },
  ]
  all.filter(it => it.first != it.second)
}
