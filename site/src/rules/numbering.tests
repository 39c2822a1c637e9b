import ./host_list
import ./listing
import ./samples { cmd, crew, dir, peak, slot_head, tac_1, tac_2, tac_3, zone_slot_head }
import ./visitor_list

const red = "RED,168.05,,168.05"
const blue = "BLUE,168.05,,168.05"

// What four slots are called after matching. A slash separates a list's lines.
fn order_for(visitor_lines: Str, host_lines: Str) -> Text {
  visitors = visitor_list.read(visitor_lines.replace(" / ", "\n"))
  host = host_list.read(host_lines.replace(" / ", "\n"))
  expect visitors.problems == [] and host.problems == []
  loaded = radio.load(visitors.channels, 4) else panic("the list fits")
  matched(loaded, host.channels, host.repeaters).slots.map(it => it?.name else "-").join(", ")
}

test "each match gets the host's number, and what's pushed out takes the lowest empty slots" {
  expect order_for("{crew} / {tac_2} / {tac_1}", "{tac_1} / {tac_2}") == "TAC 1, TAC 2, CREW, -"
  expect order_for("{tac_1} / {crew}", "{slot_head} / 4,{tac_1}") == "-, CREW, -, TAC 1"
  expect order_for("{tac_1} / {tac_2} / {crew} / {tac_3}", "{slot_head} / 4,{tac_1} / 3,{tac_2}")
    == "CREW, TAC 3, TAC 2, TAC 1"
}

test "a number that's beyond the slots, or has been given already, is passed over" {
  expect order_for("{tac_1} / {crew}", "{slot_head} / 5,{tac_1}") == "TAC 1, CREW, -, -"
  expect order_for("{tac_1} / {crew}", "{slot_head} / 5,{tac_1} / 3,{red}") == "-, CREW, TAC 1, -"
  expect order_for(
    "{tac_3} / {tac_2} / {tac_1}",
    "{zone_slot_head} / A,1,{tac_1} / B,1,{tac_2} / B,2,{tac_3}",
  ) == "TAC 1, TAC 3, TAC 2, -"
}

test "a host's channel with no match leaves its number for a later one" {
  expect order_for("{crew} / {tac_2}", "{zone_slot_head} / A,1,{tac_1} / B,1,{tac_2}")
    == "TAC 2, CREW, -, -"
}

test "names don't count, and a link that works one way isn't a match" {
  host = "{slot_head} / 1,{tac_1} / 2,{tac_2} / 4,TAC 3,168.6,110.9,168.6,110.9"
  expect order_for("TAC 1,168.2,,168.2 / {blue} / {tac_3}", host) == "BLUE, TAC 1, TAC 3, -"
}

test "tones may differ if they talk, but a channel that only receives matches nothing" {
  expect order_for("{tac_1},110.9", "{slot_head} / 2,{tac_1}") == "-, TAC 1, -, -"
  expect order_for("WX,162.55", "{slot_head} / 2,WX,162.55") == "WX, -, -, -"
}

test "a talkaround and its repeater channel don't match each other, though they talk" {
  host = "{slot_head} / 3,{dir} / 4,{cmd}"
  expect order_for("{cmd} / {dir}", "{host} / ,{peak}") == "-, -, DIR, CMD"
  expect order_for("{cmd} / {dir}", host) == "CMD, -, DIR, -"
}

test "of several matches, the one that's already there is chosen, or else the lowest" {
  visitors = "{red} / {crew} / {blue}"
  expect order_for(visitors, "{slot_head} / 3,{tac_1}") == "RED, CREW, BLUE, -"
  expect order_for(visitors, "{slot_head} / 2,{tac_1}") == "CREW, RED, BLUE, -"
  expect order_for(visitors, "{slot_head} / 4,{tac_1} / 1,{red}") == "BLUE, CREW, -, RED"
}

test "a locked channel is neither pushed out nor given a number" {
  expect order_for("{crew},,locked / {tac_1}", tac_1) == "CREW, TAC 1, -, -"
  expect order_for("{crew} / {tac_1},,locked", tac_1) == "CREW, TAC 1, -, -"
  expect order_for("{red},,locked / {blue}", "{slot_head} / 4,{tac_1}") == "RED, -, -, BLUE"
  expect order_for("{red},,locked / {crew} / {tac_2}", "{tac_1} / {tac_2}") == "RED, TAC 2, CREW, -"
}

// A plain model, which takes README.md's rules for matching one at a time.
fn step_by_step(slots: [Channel?], hosts: [Listed], on_air: [Repeater]) -> List<Channel?> {
  var ours = List<Listed>(), new_slots = Map<Int, Int>()
  for at, content in slots {
    channel = content else continue
    ours.push(Listed { number: at + 1, channel })
    if channel.is_locked { new_slots[at + 1] = at + 1 }
  }

  for host in hosts {
    if host.number < 1 or host.number > slots.size or new_slots.values().has(host.number) {
      continue
    }

    candidates = ours.filter(it => {
      (a, b) = (it.channel.tuning, host.channel.tuning)
      (a.rx.frequency, a.tx?.frequency) == (b.rx.frequency, b.tx?.frequency)
        and can_talk(a, b, on_air)
        and not new_slots.has(it.number)
    })

    chosen = candidates.min_by(it => (it.number != host.number, it.number)) else continue
    new_slots[chosen.number] = host.number
  }

  given_away = new_slots.values()
  for it in ours {
    if not new_slots.has(it.number) and not given_away.has(it.number) {
      new_slots[it.number] = it.number
    }
  }

  for it in ours {
    if new_slots.has(it.number) { continue }
    var lowest = 1
    while new_slots.values().has(lowest) { lowest += 1 }
    new_slots[it.number] = lowest
  }

  List.filled_by(
    slots.size,
    at => ours.first_where(it => new_slots.get(it.number) == at + 1)?.channel,
  )
}

// There are few enough settings that channels often match, and often nearly do.
const settings = listing.read(
  [
    tac_1,
    "A,168.05,,168.05,110.9",
    "B,168.05,110.9,168.05,110.9",
    tac_2,
    cmd,
    dir,
    "WX,162.55",
    peak,
  ].join("\n")
)

fn drawn_channel(name: Str, draw: u8) -> Channel {
  tuning = settings.channels[draw % settings.channels.size].channel.tuning
  Channel { name, tuning, is_locked: draw % 6 == 5 }
}

test "matching agrees with a plain model, and leaves nothing more to move" (
  ours: List<u8>,
  theirs: List<(u8, u8)>,
  is_peak_on: Bool,
) {
  var channels = List<Listed>()
  for at, draw in ours {
    if draw % 5 != 4 {
      channels.push(Listed { number: at + 1, channel: drawn_channel("{at}", draw) })
    }
  }

  hosts = theirs.map(((number, draw)) => Listed {
    number: number % (ours.size + 2),
    channel: drawn_channel("HOST", draw),
  })

  on_air = settings.repeaters.filter(_ => is_peak_on)
  before = radio.load(channels, ours.size) else panic("the list fits")
  after = matched(before, hosts, on_air)
  expect after.slots == step_by_step(before.slots, hosts, on_air)
  expect matched(after, hosts, on_air) == after
}
