import random
import ./listing

const list = "Slot,Name,RX,TX,Kind\n1,HOME,151,151\n3,MAYDAY,153,153,locked"

fn channels_of(text: Str) -> List<Listed> { listing.read(text).channels }

fn loaded() -> Radio { load(channels_of(list), 4) else panic("the list fits") }

fn names(radio: Radio) -> List<Text> { radio.slots.map(content => content?.name else "") }

fn named(name: Str, kind: Str = "") -> Channel { channels_of("{name},155,,155,,{kind}")[0].channel }

test "a list is loaded into its own slots, or not at all" {
  expect names(loaded()) == ["HOME", "", "MAYDAY", ""]
  expect load(channels_of(list), 3) is not none
  expect load(channels_of(list), 2) is none
}

test "a locked slot, or one past the end, can't be programmed" {
  var radio = loaded()
  expect not radio.program(each(0, 3, 5), each(none, some(named("TAC"))))
  expect radio == loaded()
}

test "an emergency channel that's added stays until it's taken back" {
  var radio = loaded()
  expect radio.program(1, named("MEDICAL", kind: "locked"))
  expect not radio.program(1, named("TAC"))
  radio.put_back(1)
  expect radio.changes() == []
}

fn replayed(text: Str, slot_count: Size, changes: [Change]) -> List<Text> {
  names(reprogrammed(channels_of(text), slot_count, changes) else panic("the list fits"))
}

test "a saved change is left out once its slot holds something else, or is locked" {
  var radio = loaded()
  expect radio.program(1, named("TAC")) and radio.program(4, named("CMD"))
  changes = radio.changes()
  expect replayed(list.replace("HOME", "OTHER"), 4, changes) == ["OTHER", "", "MAYDAY", "CMD"]
  expect replayed(list.replace("151,151", "151,151,locked"), 4, changes)
    == ["HOME", "", "MAYDAY", "CMD"]
  expect replayed(list, 3, changes) == ["TAC", "", "MAYDAY"]
}

type Action = fill(u8, Channel) | empty(u8) | put_back(u8)

test "the reprogramming list turns the radio as it arrived into the finished one" (
  actions: List<Action>,
) {
  var radio = loaded()
  for step in actions {
    match step {
      :fill(slot, channel) => _ = radio.program(slot % 6, channel)
      :empty(slot) => _ = radio.program(slot % 6, none)
      :put_back(slot) => radio.put_back(slot % 4 + 1)
    }
  }

  expect reprogrammed(channels_of(list), 4, radio.changes()) == radio
}

// With so few settings and names, channels are often moved, repeated or given up.
type Band = first | second | third | fourth
type Sketch { band: Band, has_tone: Bool, is_renamed: Bool }
type Zone = List<Sketch?> where it.size <= 7

fn contents_of(zone: [Sketch?]) -> List<Channel?> {
  zone.map(drawn => drawn.map(it => {
    tone = if it.has_tone and it.band == :first { "100.0" } else { "" }
    line = "{if it.is_renamed { "RED" } else { "BLUE" }},{151 + Int(it.band)},{tone}"
    channels_of(line)[0].channel
  }))
}

fn listed_in(slots: [Channel?]) -> List<Listed> {
  List
    .filled_by(slots.size, at => slots[at].map(channel => Listed { number: at + 1, channel }))
    .filter_map(listed => listed)
}

// A radio whose channels were shuffled, and then some of its slots overwritten.
fn planned_from(zone: Zone, overwritten: [(u8, Sketch?)], seed: u32) -> Radio {
  var order = contents_of(zone), rng = random.new(Int(seed))
  var radio = load(listed_in(order), order.size) else panic("the list fits")
  rng.shuffle(edit order)
  for at, content in order { _ = radio.program(at + 1, content) }
  for (slot, drawn) in overwritten[..min(2, overwritten.size)] {
    _ = radio.program(slot % 8, contents_of([drawn])[0])
  }

  radio
}

// A plain model, which works a round at a time. The zone was to be `planned`, and is `left` for
// now.
fn sent_back(arrived: [Channel?], planned: [Channel?], left: [Channel?]) -> List<Channel?> {
  var slots: List<Channel?> = left
  for _ in arrived {
    slots = List.filled_by(arrived.size, at => {
      tuning = arrived[at]?.tuning
      is_lost = tuning is not none
        and planned.any(it => it?.tuning == tuning)
        and slots.all(it => it?.tuning != tuning)
      if is_lost { arrived[at] } else { slots[at] }
    })
  }

  slots
}

test "putting a slot back takes back just the slots whose channels would be lost" (
  zone: Zone,
  overwritten: List<(u8, Sketch?)>,
  seed: u32,
) {
  planned = planned_from(zone, overwritten, seed)
  for at, arrived in planned.arrived {
    var radio = copy planned, left = copy planned.slots
    radio.put_back(at + 1)
    left[at] = arrived
    expect radio.slots == sent_back(planned.arrived, planned.slots, left)
  }
}

test "editing the list or the slot count takes back just the slots whose channels would be lost" (
  zone: Zone,
  overwritten: List<(u8, Sketch?)>,
  seed: u32,
  edits: List<(u8, Sketch?)>,
  is_shortened: Bool,
) {
  planned = planned_from(zone, overwritten, seed)
  var arrived = copy planned.arrived
  if is_shortened { _ = arrived.pop() }
  for (at, drawn) in edits[..min(2, edits.size)] {
    if not arrived.is_empty() { arrived[at % arrived.size] = contents_of([drawn])[0] }
  }

  left = List.filled_by(arrived.size, at => {
    if arrived[at] == planned.arrived[at] { planned.slots[at] } else { arrived[at] }
  })

  changes = planned.changes()
  expect reprogrammed(listed_in(arrived), arrived.size, changes)?.slots
    == sent_back(arrived, changes.map(change => change.after), left)
}
