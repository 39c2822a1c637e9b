const low = 151_000_000
const middle = 155_000_000
const high = 159_000_000
const pl = Tone.ctcss(1109)
const other_pl = Tone.ctcss(1230)

fn tuned(rx: Frequency, tx: Frequency, requires: Tone = :off, sends: Tone = :off) -> Tuning {
  Tuning {
    rx: Receiver { frequency: rx, tone: requires },
    tx: Signal { frequency: tx, tone: sends },
  }
}

fn relay(from: Frequency, to: Frequency, requires: Tone = :off, sends: Tone = :off) -> Repeater {
  Repeater {
    name: "Peak",
    input: Receiver { frequency: from, tone: requires },
    output: Signal { frequency: to, tone: sends },
  }
}

test "one hertz is enough to part two channels" {
  expect can_talk(tuned(low, low), tuned(low, low), [])
  expect not can_talk(tuned(low, low), tuned(low + 1, low + 1), [])
}

test "a tone that only one side requires makes a one-way link" {
  (plain, guarded) = (tuned(low, low), tuned(low, low, requires: pl, sends: pl))
  expect reaches(guarded, plain, []) and not reaches(plain, guarded, [])
  expect not can_talk(plain, guarded, [])
  expect can_talk(tuned(low, low, sends: pl), guarded, [])
}

test "identical repeater channels talk only through a repeater that they open" {
  channel = tuned(high, low, sends: pl)
  expect not can_talk(channel, channel, [])
  expect can_talk(channel, channel, [relay(low, high, requires: pl)])
  expect not can_talk(channel, channel, [relay(low, high, requires: other_pl)])
  expect not can_talk(channel, channel, [relay(high, low)])
}

test "a repeater sends its own tone, and not the one that opened it" {
  channel = tuned(high, low, requires: pl, sends: pl)
  expect not can_talk(channel, channel, [relay(low, high, requires: pl)])
  expect can_talk(channel, channel, [relay(low, high, requires: pl, sends: pl)])
}

test "a signal goes through linked repeaters, even ones that feed each other" {
  (first, back, second) = (relay(low, middle), relay(middle, low), relay(middle, high))
  route = find_route(Signal { frequency: low }, Receiver { frequency: high }, [second, back, first])
  expect route == some([first, second])
}

test "a channel that only receives talks with nobody" {
  listener = Tuning { rx: Receiver { frequency: low }, tx: none }
  expect reaches(tuned(low, low), listener, [])
  expect not can_talk(tuned(low, low), listener, [])
}
