import ./listing

// Explains a call from the list's first channel to its last. `off` names a repeater that's down.
fn explained(list: Str, off: Str = "") -> Text {
  found = listing.read(list)
  expect found.problems == []
  (from, to) = (found.channels[0], found.channels[found.channels.size - 1])
  on_air = found.repeaters.filter(repeater => repeater.name != off)
  follow(from.channel.tuning, to.channel.tuning, on_air, found.repeaters).explain()
}

test "a call between two radios is explained" {
  expect explained("A, 155, , 155") == "Straight from radio to radio."
  expect explained("A, 155\nB, 155, , 155") == "This channel only receives, so nothing is sent."
  expect explained("A, 155, , 155\nB, 155, D023")
    == "The listener requires tone D023N, but the sender sends no tone."
  expect explained("A, 166.61, , 166.61\nB, 166.6125")
    == "The frequencies are 2.5 kHz apart, and no repeater carries it across."
}

test "a call through linked repeaters is blamed on the hop that fails" {
  peak = "Peak, 151, , 155, 100, repeater"
  expect explained("A, 159, , 151\n{peak}\nLink, 155, , 159, , repeater")
    == "Relayed by Peak, then Link."
  expect explained("A, 159, , 151\n{peak}\nLink, 155, 123, 159, , repeater")
    == "Link opens only for tone 123.0, but Peak sends tone 100.0."
  expect explained("A, 155, 123, 151, 123\n{peak}")
    == "The listener requires tone 123.0, but Peak sends tone 100.0."
}

test "of repeaters that share their frequencies, the one that the tone selects is blamed" {
  list = "A, 159, , 151, 123\nEast, 151, 100, 159, , repeater\nWest, 151, 123, 159, , repeater"
  expect explained(list) == "Relayed by West."
  expect explained(list, off: "West") == "It needs West, which is off the air."
}
