import ./example
import ./helpers { set_up }
import ./listing

fn remedies(loaded: Radio, scene: Scene) -> List<(Text, Remedy)> {
  gaps(loaded, scene.hosts, scene).map(gap => (gap.host.channel.name, gap.remedy))
}

fn settled(loaded: Radio, scene: Scene) -> Radio {
  open_gaps = gaps(loaded, scene.hosts, scene)
  pairs = compare(loaded.channels(), scene.hosts, scene.on_air)
  var after = copy loaded
  accept_all(edit after, suggestions(open_gaps, misnomers(pairs, open_gaps, scene)), scene)
  after
}

test "in the example, the emergency channel gets the first empty slot, and one channel gets none" {
  (loaded, scene) = set_up(example.visitor_list, example.host_list, 16)
  expect remedies(loaded, scene) == [
    ("MEDICAL", :add(15)),
    ("CMD NORTH", :retune(4)),
    ("TAC 3", :add(16)),
    ("VFIRE21", :retune(8)),
    ("AIR-GROUND", :retune(9)),
    ("WATER", :retune(10)),
    ("STAGING", :no_room),
  ]
  expect settled(loaded, scene).slots[4..7].map(it => it?.name else "")
    == ["TAC 1", "HOME TAC 2", "TAC 2"]
}

test "a locked lookalike stays as it is, and the host's version goes beside it" {
  (loaded, scene) =
    set_up("GUARD, 168.625, , 168.625, , locked", "GUARD, 168.625, 110.9, 168.625, 110.9", 2)
  expect remedies(loaded, scene) == [("GUARD", :add(2))]
  expect settled(loaded, scene).changes().map(change => change.slot) == [2]
}

test "one slot serves two host channels that have the same settings" {
  (loaded, scene) = set_up("", "A, 155, , 155\nB, 155, , 155\nWX, 162.55", 4)
  expect remedies(loaded, scene) == [("A", :add(1)), ("B", :shares(1))]
}

test "a slot that was set by hand isn't overwritten" {
  (loaded, scene) = set_up("", "A, 155, 100, 155, 100", 1)
  var edited = copy loaded
  expect edited.program(1, listing.read("Mine, 155").channels[0].channel)
  expect remedies(edited, scene) == [("A", :no_room)]
}

test "a copy is retuned when the host corrects its list" {
  (loaded, first_scene) = set_up("", "A, 155, 100, 155, 100", 2)
  (_, corrected) = set_up("", "A, 155, 123, 155, 123", 2)
  expect remedies(settled(loaded, first_scene), corrected) == [("A", :retune(1))]
}

test "a copy that wouldn't work isn't suggested" {
  (loaded, scene) = set_up("", "CMD, 170.975, , 168.7", 4)
  expect remedies(loaded, scene)[0].1 is :unworkable(_)
}

test "a channel isn't renamed just because the host's repeater wasn't listed" {
  (loaded, scene) = set_up("CMD, 170.975, , 168.7, 100", "CMD, 170.975, , 168.7, 110.9", 4)
  expect settled(loaded, scene).changes() == []
}

test "the crew's command channel isn't overwritten while its repeater is unlisted or off the air" {
  hosts = "CMD, 170.975, , 168.7, 110.9\nCMD DIRECT, 170.975, , 170.975\n"
  repeater = each("", "Peak, 168.7, 110.9, 170.975, , repeater")
  (loaded, scene) = set_up("FED 1, 170.975, , 168.7, 110.9", hosts + repeater, 2)
  after = settled(loaded, Scene { ..scene, on_air: [] })
  expect after.channels().map(listed => listed.channel.name) == ["FED 1", "CMD DIRECT"]
}

test "a slot isn't overwritten while the repeater that links it to another band is off the air" {
  links = "Up, 151, , 460, , repeater\nDown, 460, , 151, , repeater"
  (loaded, scene) = set_up("TAC, 151, , 151", "UHF, 460, , 460\nTAC, 155, , 155\n{links}", 3)
  expect remedies(loaded, Scene { ..scene, on_air: [] }) == [("UHF", :add(2)), ("TAC", :add(3))]
}

test "a slot whose repeater is off the air is still retuned to one that's on" {
  repeaters = "East, 151, 100, 159, , repeater\nWest, 151, 123, 159, , repeater"
  (loaded, scene) = set_up("CMD, 159, , 151, 123", "CMD, 159, , 151, 100\n{repeaters}", 2)
  expect remedies(loaded, Scene { ..scene, on_air: scene.known[..1] }) == [("CMD", :retune(1))]
}

const cmd = "CMD, 170.975, , 168.7, 110.9"
const direct = "DIRECT, 170.975, , 170.975, "
const tac = "TAC, 168.05, , 168.05, "
const peak = "Peak, 168.7, 110.9, 170.975, , repeater"

fn remedies_for(hosts: [Str], slot_count: Size) -> List<(Text, Remedy)> {
  (loaded, scene) = set_up("", "{hosts.join("\n")}\n{peak}", slot_count)
  remedies(loaded, scene)
}

test "a repeater channel moves up ahead of its talkaround, and no further" {
  expect remedies_for([direct, tac, cmd], 1)
    == [("CMD", :add(1)), ("DIRECT", :shares(1)), ("TAC", :no_room)]
  expect remedies_for([tac, direct, cmd], 2)
    == [("TAC", :add(1)), ("CMD", :add(2)), ("DIRECT", :shares(2))]
  expect remedies_for([tac, cmd], 1) == [("TAC", :add(1)), ("CMD", :no_room)]
}

test "a talkaround that the repeater's channel can't talk with comes second, in its own slot" {
  expect remedies_for(["DIRECT, 170.975, 100, 170.975, 100", cmd], 2)
    == [("CMD", :add(1)), ("DIRECT", :add(2))]
}

test "a locked talkaround comes first, unless the repeater's channel is locked too" {
  expect remedies_for([cmd, "{direct}, locked"], 2) == [("DIRECT", :add(1)), ("CMD", :add(2))]
  expect remedies_for(["{direct}, locked", tac, cmd], 2)
    == [("DIRECT", :add(1)), ("TAC", :add(2)), ("CMD", :no_room)]
  expect remedies_for([tac, "{direct}, locked", "{cmd}, locked"], 1)
    == [("CMD", :add(1)), ("DIRECT", :shares(1)), ("TAC", :no_room)]
}

test "a talkaround is never renamed for the repeater's channel" {
  (more, name) = each(("", "HOME TAC"), (direct, "DIRECT"))
  (loaded, scene) = set_up("TAC, 170.975, , 170.975", "{cmd}\n{tac}\n{peak}\n{more}", 1)
  expect settled(loaded, scene).slots[0]?.name == name
}

test "of two lookalikes with the settings of the crew's emergency channel, only one is retuned" {
  (loaded, alone) = set_up("A, 153, , 153\nB, 153, , 153", "A, 155, , 155\nB, 156, , 156", 3)
  scene = Scene { ..alone, elsewhere: listing.read("SOS, 153, , 153, , locked").channels }
  expect remedies(loaded, alone) == [("A", :retune(1)), ("B", :retune(2))]
  expect remedies(loaded, scene) == [("A", :retune(1)), ("B", :add(3))]
  expect settled(loaded, scene).channels().map(it => it.channel.name) == ["A", "HOME B", "B"]
}

// With so few frequencies, tones and names, generated channels keep colliding.
type Band = low | middle | high

type Sketch {
  rx: Band,
  tx: Band,
  requires_tone: Bool,
  sends_tone: Bool,
  name: Band,
  is_locked: Bool,
}

fn list_of(sketches: [Sketch], kind: Str = "") -> Text {
  sketches
    .map(it => {
      rx = "{151 + Int(it.rx)},{if it.requires_tone { "100" } else { "" }}"
      tx = "{151 + Int(it.tx)},{if it.sends_tone { "100" } else { "" }}"
      "{it.name.name},{rx},{tx},{if it.is_locked and kind == "" { "locked" } else { kind }}\n"
    })
    .join("")
}

test "every remedy that's offered does settle its channel, and unsettles no other" (
  visitors: List<Sketch>,
  hosts: List<Sketch>,
  repeaters: List<Sketch>,
  spare: Band,
  off_air: Band,
) {
  host_list = list_of(hosts) + list_of(repeaters, kind: "repeater")
  (loaded, all_on) = set_up(list_of(visitors), host_list, visitors.size + Int(spare))
  scene = Scene { ..all_on, on_air: all_on.known[min(Int(off_air), all_on.known.size)..] }
  after = settled(loaded, scene)
  for gap in gaps(loaded, scene.hosts, scene) {
    if gap.remedy is :retune(slot) | :add(slot) | :shares(slot) {
      expect settles(after.slots[slot - 1], gap.host, scene)
    }
  }

  for host in scene.hosts {
    if is_settled(host, loaded, scene) { expect is_settled(host, after, scene) }
  }
}

test "every suggestion that's counted on the button is taken, and none is for a locked slot" (
  visitors: List<Sketch>,
  hosts: List<Sketch>,
  repeaters: List<Sketch>,
  spare: Band,
  off_air: Band,
) {
  host_list = list_of(hosts) + list_of(repeaters, kind: "repeater")
  (loaded, all_on) = set_up(list_of(visitors), host_list, visitors.size + Int(spare))
  scene = Scene { ..all_on, on_air: all_on.known[min(Int(off_air), all_on.known.size)..] }
  open_gaps = gaps(loaded, scene.hosts, scene)
  pairs = compare(loaded.channels(), scene.hosts, scene.on_air)
  after = settled(loaded, scene)
  for suggestion in suggestions(open_gaps, misnomers(pairs, open_gaps, scene)) {
    expect loaded.can_program(suggestion.slot)
    expect after.slots[suggestion.slot - 1] == suggestion.channel
  }
}

test "locked channels are placed first, and then no talkaround before its repeater channel" (
  hosts: List<Sketch>,
  repeaters: List<Sketch>,
) {
  (loaded, scene) = set_up("", list_of(hosts) + list_of(repeaters, kind: "repeater"), 2)
  order = gaps(loaded, scene.hosts, scene).map(gap => gap.host.channel)
  for at, later in order {
    output = later.tuning.rx.frequency
    is_relayed =
      later.tuning.tx?.frequency != output and can_talk(later.tuning, later.tuning, scene.on_air)
    for earlier in order[..at] {
      is_talkaround = is_relayed
        and earlier.tuning.rx.frequency == output
        and earlier.tuning.tx?.frequency == output
      expect if earlier.is_locked == later.is_locked {
        not is_talkaround
      } else {
        earlier.is_locked
      }
    }
  }
}

test "in a radio with other zones, each suggestion is taken and does what it's offered for" (
  visitors: List<Sketch>,
  others: List<Sketch>,
  hosts: List<Sketch>,
  repeaters: List<Sketch>,
  spare: Band,
) {
  host_list = list_of(hosts) + list_of(repeaters, kind: "repeater")
  (loaded, alone) = set_up(list_of(visitors), host_list, visitors.size + Int(spare) * 2)
  scene = Scene { ..alone, elsewhere: listing.read(list_of(others)).channels }
  ahead = emergency.transfers(loaded, emergency.left_behind(loaded, scene.elsewhere))
  open_gaps = gaps(loaded, scene.hosts, scene, ahead: ahead)
  pairs = compare(loaded.channels(), scene.hosts, scene.on_air)
  suggested = suggestions(open_gaps, misnomers(pairs, open_gaps, scene), ahead: ahead)
  var after = copy loaded
  accept_all(edit after, suggested, scene)
  for it in suggested { expect after.slots[it.slot - 1] == it.channel }

  for gap in open_gaps {
    if gap.remedy is :retune(slot) | :add(slot) | :shares(slot) {
      expect settles(after.slots[slot - 1], gap.host, scene)
    }

    // No host's channel gets an empty slot that one of the crew's emergency channels went without.
    if gap.remedy is :add(_) { expect ahead.all(transfer => transfer.slot is not none) }
  }
}
