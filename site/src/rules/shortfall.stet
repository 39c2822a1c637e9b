// The host's channels that the finished radio doesn't settle, the crew's emergency channels that it
// lacks, where else the crew has them, and how the printouts name them.
import ./advice { Gap }
import ./air { Route, Tuning, can_talk, carries }
import ./channel { Channel, Listed }
import ./emergency { Transfer }
import ./radio { Radio }
import ./scene { Scene, is_settled, is_unlinked, settles, slot_linked_to }

// `gaps` are still to be settled. The crew can do without those that are `set_aside`, and nobody
// can talk on those that the host only listens to. Those that are `direct_only` are among the gaps
// or set aside too.
pub data Shortfall {
  gaps: List<Gap> = [],
  set_aside: List<Listed> = [],
  listen_only: List<Listed> = [],
  direct_only: List<Listed> = [],
  // The crew's own, each of which has a transfer unless it's marked as not needed.
  left_behind: List<Listed> = [],
  transfers: List<Transfer> = [],
}

pub fn Shortfall.is_all_settled(self) -> Bool { @gaps.is_empty() and @transfers.is_empty() }

pub fn of(
  radio: Radio,
  not_needed: [Channel],
  own_not_needed: [Tuning],
  scene: Scene,
) -> Shortfall {
  claim every host in scene.hosts { result.has(host) == not is_settled(host, radio, scene) }
  claim every host: Listed {
    result.direct_only.has(host) == (scene.hosts.has(host) and is_only_direct(host, radio, scene))
  }

  claim every host: Listed {
    if result.has(host) { scene.hosts.has(host) }
  }

  // All is settled just when there are no gaps, and the incident zone lacks no needed emergency
  // channel of the crew's.
  claim result.is_all_settled()
    == (result.gaps.is_empty() and every listed in scene.elsewhere {
      if listed.channel.is_locked and not own_not_needed.has(listed.channel.tuning) {
        any content in radio.slots {
          content is some(ours) and ours.tuning == listed.channel.tuning
        }
      }
    })

  claim result.left_behind == emergency.left_behind(radio, scene.elsewhere)
  claim result.gaps.is_empty() == every host in scene.hosts {
    not_needed.has(host.channel) or host.channel.tuning.tx is none or is_settled(host, radio, scene)
  }

  // There's a gap while the crew's calls on a needed channel would bypass the host's repeater.
  claim if result.gaps.is_empty() {
    every host in scene.hosts {
      not_needed.has(host.channel) or keeps_repeater_range(host, radio, scene)
    }
  }

  claim every host in result.set_aside { not_needed.has(host.channel) }
  claim every host in result.listen_only { host.channel.tuning.tx is none }

  wanted = scene.hosts.filter(host => not not_needed.has(host.channel))
  unsettled = scene.hosts.filter(host => not is_settled(host, radio, scene))
  left_behind = emergency.left_behind(radio, scene.elsewhere)
  transfers =
    emergency.transfers(radio, left_behind.filter(it => not own_not_needed.has(it.channel.tuning)))
  Shortfall {
    left_behind,
    transfers,
    gaps: advice.gaps(radio, wanted, scene, ahead: transfers),
    set_aside: unsettled.filter(host => not_needed.has(host.channel)),
    listen_only: wanted.filter(host => host.channel.tuning.tx is none),
    direct_only: unsettled.filter(host => slot_linked_to(radio, host, scene) is not none),
  }
}

// Some slot talks with the host's channel, but each that does is direct only.
spec fn is_only_direct(host: Listed, radio: Radio, scene: Scene) -> Bool {
  not is_unlinked(host, radio, scene) and not is_settled(host, radio, scene)
}

// If the host's own radios send on one frequency and hear each other on another, then some slot
// talks with them, and a repeater carries its calls.
spec fn keeps_repeater_range(host: Listed, radio: Radio, scene: Scene) -> Bool {
  (theirs, on_air) = (host.channel.tuning, scene.on_air)
  if theirs.tx?.frequency != theirs.rx.frequency and can_talk(theirs, theirs, on_air) {
    any content in radio.slots {
      content is some(ours)
        and can_talk(ours.tuning, theirs, on_air)
        and ours.tuning.tx is some(sent)
        and any route: Route { route.size > 0 and carries(sent, route, theirs.rx, on_air) }
    }
  }
}

spec fn Shortfall.has(self, host: Listed) -> Bool {
  (any gap in @gaps { gap.host == host }) or @set_aside.has(host) or @listen_only.has(host)
}

// The lowest slot that would settle the host's channel, in the first other zone that has one.
pub fn slot_elsewhere(host: Listed, scene: Scene) -> Listed? {
  claim if result is some(found) {
    scene.elsewhere.has(found) and settles(found.channel, host, scene)
  }

  claim every other in scene.elsewhere {
    every at, zone in scene.zones {
      if other.zone == zone and settles(other.channel, host, scene) {
        result is some(found)
          and scene.zones[..at + 1].has(found.zone)
          and (if found.zone == zone { found.number <= other.number })
      }
    }
  }

  useful = scene.elsewhere.filter(listed => settles(listed.channel, host, scene))
  first = try scene.zones.first_where(zone => useful.any(listed => listed.zone == zone))
  useful.filter(listed => listed.zone == first).min_by(listed => listed.number)
}

// A note at the foot of the reprogramming list.
pub data Note { key label: Text, names: List<Text> }

// The reprogramming list's notes on the channels that the crew can't talk on.
pub fn Shortfall.notes(self, scene: Scene) -> List<Note> {
  [
    Note {
      label: "Still no two-way link",
      names: @unlinked_names(@gaps.map(gap => gap.host), scene),
    },
    Note { label: "Left out as not needed", names: @unlinked_names(@set_aside, scene) },
    Note { label: "The host only listens on", names: names_of(@listen_only, scene) },
  ]
}

// What the crew card lists after "You can't talk on the host's".
pub fn Shortfall.names(self, scene: Scene) -> List<Text> {
  @unlinked_names(@gaps.map(gap => gap.host), scene)
    + @unlinked_names(@set_aside, scene)
    + names_of(@listen_only, scene)
}

// Both printouts have this note.
pub fn Shortfall.direct_note(self, scene: Scene) -> Note {
  Note { label: "Direct only, not through the repeater", names: names_of(@direct_only, scene) }
}

// The sheet has this note, and the card has its names on the emergency line.
pub fn Shortfall.emergency_note(self) -> Note {
  Note {
    label: "The crew's emergency channels outside this zone",
    names: @left_behind.map(own => "{own.channel.name} ({own.whereabouts()})"),
  }
}

fn Shortfall.unlinked_names(self, hosts: [Listed], scene: Scene) -> List<Text> {
  names_of(hosts.filter(host => not @direct_only.has(host)), scene)
}

fn names_of(hosts: [Listed], scene: Scene) -> List<Text> {
  claim every name: Text {
    result.has(name) == any host in hosts { is_printed_as(host, scene, name) }
  }

  hosts.map(host => printed_name(host, scene))
}

spec fn is_printed_as(host: Listed, scene: Scene, name: Text) -> Bool {
  opaque

  printed_name(host, scene) == name
}

fn printed_name(host: Listed, scene: Scene) -> Text {
  claim result.starts_with(host.channel.name)
  claim if slot_elsewhere(host, scene) is none { result == host.channel.name }

  slot = slot_elsewhere(host, scene) else return host.channel.name
  "{host.channel.name} ({slot.whereabouts()})"
}

// Both printouts name each host channel that no slot can talk with, needed or not, and no other.
pub proof fn is_printed(
  radio: Radio,
  not_needed: [Channel],
  own_not_needed: [Tuning],
  scene: Scene,
  name: Text,
) {
  spec is_missing = any host in scene.hosts {
    is_printed_as(host, scene, name) and is_unlinked(host, radio, scene)
  }

  claim of(radio, not_needed, own_not_needed, scene).names(scene).has(name) == is_missing
  claim of(radio, not_needed, own_not_needed, scene).notes(scene).any(note => note.names.has(name))
    == is_missing

  names_the_unreached(of(radio, not_needed, own_not_needed, scene), scene, name)
}

spec fn Shortfall.is_unreached(self, host: Listed) -> Bool {
  @has(host) and not @direct_only.has(host)
}

proof fn names_the_unreached(found: Shortfall, scene: Scene, name: Text) {
  require every host in found.listen_only { not found.direct_only.has(host) }

  spec is_named = any host: Listed {
    found.is_unreached(host) and is_printed_as(host, scene, name)
  }

  claim found.names(scene).has(name) == is_named
  claim found.notes(scene).any(note => note.names.has(name)) == is_named
}

// They name each that's reached only directly in a note of its own, needed or not, and no other.
pub proof fn direct_is_printed(
  radio: Radio,
  not_needed: [Channel],
  own_not_needed: [Tuning],
  scene: Scene,
  name: Text,
) {
  claim of(radio, not_needed, own_not_needed, scene).direct_note(scene).names.has(name)
    == any host in scene.hosts {
      is_printed_as(host, scene, name) and is_only_direct(host, radio, scene)
    }
}
