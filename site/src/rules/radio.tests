import ./listing

const list = "Slot,Name,RX,TX,Kind\n1,HOME,151,151\n3,MAYDAY,153,153,locked"

fn channels_of(text: Str) -> List<Listed> { listing.read(text).channels }

fn loaded() -> Radio { load(channels_of(list), 4) else panic("the list fits") }

fn names(radio: Radio) -> List<Text> { radio.slots.map(content => content?.name else "") }

fn named(name: Str, kind: Str = "") -> Channel { channels_of("{name},155,,155,,{kind}")[0].channel }

test "a list is loaded into its own slots, or not at all" {
  expect names(loaded()) == ["HOME", "", "MAYDAY", ""]
  expect load(channels_of(list), 3) is not none
  expect load(channels_of(list), 2) is none
}

test "a locked slot, or one past the end, can't be programmed" {
  var radio = loaded()
  expect not radio.program(each(0, 3, 5), each(none, some(named("TAC"))))
  expect radio == loaded()
}

test "an emergency channel that's added stays until it's taken back" {
  var radio = loaded()
  expect radio.program(1, named("MEDICAL", kind: "locked"))
  expect not radio.program(1, named("TAC"))
  radio.restore(1)
  expect radio.changes() == []
}

fn replayed(text: Str, slot_count: Size, changes: [Change]) -> List<Text> {
  names(reprogrammed(channels_of(text), slot_count, changes) else panic("the list fits"))
}

test "a saved change is left out once its slot holds something else, or is locked" {
  var radio = loaded()
  expect radio.program(1, named("TAC")) and radio.program(4, named("CMD"))
  changes = radio.changes()
  expect replayed(list.replace("HOME", "OTHER"), 4, changes) == ["OTHER", "", "MAYDAY", "CMD"]
  expect replayed(list.replace("151,151", "151,151,locked"), 4, changes)
    == ["HOME", "", "MAYDAY", "CMD"]
  expect replayed(list, 3, changes) == ["TAC", "", "MAYDAY"]
}

type Action = fill(u8, Channel) | empty(u8) | restore(u8)

test "the reprogramming list turns the radio as it arrived into the finished one" (
  actions: List<Action>,
) {
  var radio = loaded()
  for step in actions {
    match step {
      :fill(slot, channel) => _ = radio.program(slot % 6, channel)
      :empty(slot) => _ = radio.program(slot % 6, none)
      :restore(slot) => radio.restore(slot % 4 + 1)
    }
  }

  expect reprogrammed(channels_of(list), 4, radio.changes()) == radio
}
