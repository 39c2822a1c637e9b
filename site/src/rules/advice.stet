// Suggests how to settle each mismatch. It uses only empty slots and failed lookalikes, and leaves
// it to the technician to give up any other channel.
import ./air { Receiver, Repeater, Signal, can_reach, can_talk }
import ./channel { Channel, Listed }
import ./pairing { Pair, compare }
import ./radio { Radio }
import ./tracing { Trace }

pub type Remedy =
  | retune(slot: Int)
  | add(slot: Int)
  // An earlier suggestion, for this slot, settles this channel too.
  | shares(slot: Int)
  | no_room
  // Even two radios with the host's own settings can't talk, as the trace shows.
  | unworkable(Trace)

// A host's channel that no slot can talk with.
pub data Gap { host: Listed, remedy: Remedy }

// The host's channels, and the repeaters that are on the air among all those that are known.
pub data Scene { hosts: List<Listed>, on_air: List<Repeater>, known: List<Repeater> }

pub fn Gap.slot_to_program(self) -> Int? {
  match @remedy {
    :retune(slot) | :add(slot) => slot
    else => none
  }
}

// The gaps among the `wanted` channels, with emergency ones first so that they get any empty slots.
// No two remedies use the same slot.
pub fn gaps(radio: Radio, wanted: [Listed], scene: Scene) -> List<Gap> {
  claim every host in wanted {
    if host.channel.tuning.tx is not none and is_unlinked(host, radio, scene) {
      any gap in result { gap.host == host }
    }
  }

  claim every gap in result {
    wanted.has(gap.host)
      and gap.host.channel.tuning.tx is not none
      and is_unlinked(gap.host, radio, scene)
  }

  var planned = copy radio, found = List<Gap>()
  for host in wanted.sorted_by(host => not host.channel.is_locked) {
    if host.channel.tuning.tx is none or slot_linked_to(radio, host, scene) is not none { continue }

    gap = Gap { host, remedy: remedy_for(planned, host, scene) }
    if gap.slot_to_program() is some(slot) { _ = planned.program(slot, host.channel) }
    found.push(gap)
  }

  found
}

// No slot can both hear the host's channel and be heard on it.
pub spec fn is_unlinked(host: Listed, radio: Radio, scene: Scene) -> Bool {
  every content in radio.slots {
    if content is some(ours) {
      not (can_reach(ours.tuning, host.channel.tuning, scene.on_air)
        and can_reach(host.channel.tuning, ours.tuning, scene.on_air))
    }
  }
}

pub fn slot_linked_to(radio: Radio, host: Listed, scene: Scene) -> Int? {
  claim (result is none) == is_unlinked(host, radio, scene)

  (try radio.slots.find_where(content => talks_with(content, host, scene))) + 1
}

fn talks_with(content: Channel?, host: Listed, scene: Scene) -> Bool {
  content is some(channel) and can_talk(channel.tuning, host.channel.tuning, scene.on_air)
}

// Whether they'd talk with every known repeater on the air.
fn could_talk_with(content: Channel?, host: Listed, scene: Scene) -> Bool {
  content is some(channel) and can_talk(channel.tuning, host.channel.tuning, scene.known)
}

// Whether it would open the repeater that the host's channel implies, and listens on its output. A
// talkaround doesn't, though it's heard by a host who is near enough.
fn uses_repeater_of(content: Channel?, host: Listed) -> Bool {
  content is some(channel)
    and channel.tuning.tx is some(sent)
    and repeater_implied_by(host.channel) is some(repeater)
    and repeater.input.hears(sent)
    and channel.tuning.rx.frequency == repeater.output.frequency
}

fn remedy_for(radio: Radio, host: Listed, scene: Scene) -> Remedy {
  if slot_linked_to(radio, host, scene) is some(slot) { return :shares(slot) }

  tuning = host.channel.tuning
  trace = tracing.follow(tuning, tuning, scene.on_air, scene.known)
  if trace.ending != :heard { return :unworkable(trace) }
  if best_lookalike(radio, host, scene) is some(slot) { return :retune(slot) }
  if radio.slots.find_where(content => content is none) is some(at) { return :add(at + 1) }
  :no_room
}

// A slot that seems meant for this host channel, and isn't doing anything else here. One that's
// been changed already is left alone unless it has this name, as a copy from an older host list
// has.
fn best_lookalike(radio: Radio, host: Listed, scene: Scene) -> Int? {
  spare = compare(radio.channels(), [host], scene.on_air).filter(pair => {
    (slot, channel) = (pair.visitor.number, pair.visitor.channel)
    radio.can_program(slot)
      and (pair.has_same_name or not radio.is_changed(slot))
      and not scene.hosts.any(other => talks_with(channel, other, scene))
      and costs_no_link(channel, host.channel, scene)
  })

  spare.min_by(pair => (not pair.is_one_way(), not pair.has_same_name))?.visitor.number
}

// A slot that's named like a host's channel, but doesn't talk with it. `partner` is one that it
// does talk with.
pub data Misnomer { pair: Pair, partner: Listed? }

// Leaves out the slots that a remedy will overwrite, and those whose settings are the host's own.
pub fn misnomers(pairs: [Pair], open_gaps: [Gap]) -> List<Misnomer> {
  var found = List<Misnomer>()
  for pair in pairs {
    slot = pair.visitor.number
    if not pair.is_misleading() or pair.visitor.channel.tuning == pair.host.channel.tuning {
      continue
    }

    if open_gaps.any(gap => gap.slot_to_program() == slot) { continue }
    if found.any(earlier => earlier.pair.visitor.number == slot) { continue }

    partner = pairs.first_where(other => other.visitor.number == slot and other.is_two_way())

    // While the host's own channel can't be traced, it's too soon to say that the name is wrong.
    is_in_doubt = open_gaps.any(gap => gap.host == pair.host and gap.remedy is :unworkable(_))
    if is_in_doubt and partner is none { continue }
    found.push(Misnomer { pair, partner: partner?.host })
  }

  found
}

// The channel under a name that won't mislead. A locked one keeps its name, and so does one that's
// already named for its partner, which happens if the host uses a name twice.
pub fn Misnomer.renamed(self) -> Channel? {
  channel = @pair.visitor.channel
  better = Channel { ..channel, name: @partner?.channel.name else "HOME {channel.name}" }
  if channel.is_locked or better.is_named_like(channel) { none } else { better }
}

// The finished list's channels that talk with no host channel, and whose settings neither list has.
// Each was typed by hand, or else copied from a list that has since changed, such as the example's.
pub fn strays(radio: Radio, scene: Scene) -> List<Listed> {
  radio.channels().filter(listed => {
    tuning = listed.channel.tuning
    not radio.arrived.any(content => content is some(it) and it.tuning == tuning)
      and not scene.hosts.any(
        host => host.channel.tuning == tuning or talks_with(listed.channel, host, scene)
      )
  })
}

// What to put in one slot.
pub data Suggestion { slot: Int, channel: Channel }

pub fn suggestions(open_gaps: [Gap], open_misnomers: [Misnomer]) -> List<Suggestion> {
  open_gaps.filter_map(gap => Suggestion {
    slot: try gap.slot_to_program(),
    channel: gap.host.channel,
  })
    + open_misnomers.filter_map(it => Suggestion {
      slot: it.pair.visitor.number,
      channel: try it.renamed(),
    })
}

// Takes each suggestion that costs no link. That's checked here, whatever was suggested.
pub fn accept_all(edit radio: Radio, suggested: [Suggestion], scene: Scene) {
  claim radio.arrived == old radio.arrived and loses_no_link(old radio.slots, radio.slots, scene)

  // Nor is a slot lost that lacks only a repeater, which may be there after all.
  claim every at, before in old radio.slots {
    every host in scene.hosts {
      (if could_talk_with(before, host, scene) { could_talk_with(radio.slots[at], host, scene) })
        and (if uses_repeater_of(before, host) { uses_repeater_of(radio.slots[at], host) })
    }
  }

  // A slot that has a harmless suggestion does get a suggested channel.
  claim every suggestion in suggested {
    if is_harmless(suggestion, old radio.slots, scene) {
      is_as_suggested(suggestion.slot, radio.slots, suggested)
    }
  }

  // And nothing else is put in a slot, or taken out of one.
  claim every at, content in radio.slots {
    content == old radio.slots[at] or is_as_suggested(at + 1, radio.slots, suggested)
  }

  for suggestion in suggested {
    if not radio.has_slot(suggestion.slot) { continue }

    if costs_no_link(radio.slots[suggestion.slot - 1], suggestion.channel, scene) {
      _ = radio.program(suggestion.slot, suggestion.channel)
    }
  }
}

fn costs_no_link(before: Channel?, after: Channel?, scene: Scene) -> Bool {
  scene.hosts.all(host => {
    (not talks_with(before, host, scene) or talks_with(after, host, scene))
      and (not could_talk_with(before, host, scene) or could_talk_with(after, host, scene))
      and (not uses_repeater_of(before, host) or uses_repeater_of(after, host))
  })
}

spec fn is_harmless(suggestion: Suggestion, slots: [Channel?], scene: Scene) -> Bool {
  at = suggestion.slot - 1
  0 <= at < slots.size and not radio.is_locked(slots[at]) and every host in scene.hosts {
    (if talks_with(slots[at], host, scene) { talks_with(suggestion.channel, host, scene) })
      and (if could_talk_with(slots[at], host, scene) {
        could_talk_with(suggestion.channel, host, scene)
      })
      and (if uses_repeater_of(slots[at], host) { uses_repeater_of(suggestion.channel, host) })
  }
}

spec fn is_as_suggested(slot: Int, slots: [Channel?], suggested: [Suggestion]) -> Bool {
  1 <= slot <= slots.size and any suggestion in suggested {
    suggestion.slot == slot and slots[slot - 1] == suggestion.channel
  }
}

// Each slot still talks with every host channel that it did before.
spec fn loses_no_link(before: [Channel?], after: [Channel?], scene: Scene) -> Bool {
  before.size == after.size and every at in 0..before.size {
    every host in scene.hosts {
      if before[at] is some(was) and can_talk(was.tuning, host.channel.tuning, scene.on_air) {
        after[at] is some(now) and can_talk(now.tuning, host.channel.tuning, scene.on_air)
      }
    }
  }
}

// The repeater that the technician can assume, if the host's channel has none.
pub fn Gap.implied_repeater(self) -> Repeater? {
  :unworkable(trace) = @remedy else return none
  if trace.ending == :wrong_frequency { repeater_implied_by(@host.channel) } else { none }
}

// Form ICS 205 lists repeater channels but not the repeaters. This is the one that such a channel
// implies. Which tones it really uses isn't known, so it's given just the host's own.
fn repeater_implied_by(channel: Channel) -> Repeater? {
  (sent, rx) = (try channel.tuning.tx, channel.tuning.rx)
  if sent.frequency == rx.frequency { return none }

  Repeater {
    name: "{channel.name} repeater",
    input: Receiver { frequency: sent.frequency, tone: sent.tone },
    output: Signal { frequency: rx.frequency, tone: rx.tone },
  }
}
