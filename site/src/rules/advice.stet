// Suggests how to settle each mismatch. It uses only empty slots and failed lookalikes, and leaves
// it to the technician to give up any other channel.
import ./air { can_talk, is_repeater_channel }
import ./assumption { repeater_implied_by }
import ./channel { Channel, Listed }
import ./emergency { Transfer }
import ./pairing { Pair, compare }
import ./radio { Radio }
import ./scene {
  Scene, could_talk_with, is_settled, is_unlinked, settles, slot_linked_to, talks_with,
}
import ./tracing { Trace }

pub type Remedy =
  | retune(slot: Int)
  | add(slot: Int)
  // An earlier suggestion, for this slot, settles this channel too.
  | shares(slot: Int)
  | no_room
  // Even two radios with the host's own settings can't talk, as the trace shows.
  | unworkable(Trace)

// A host's channel that no slot settles. If a slot talks with it even so, that one is direct only.
pub data Gap { host: Listed, remedy: Remedy, direct_slot: Int? }

pub fn Gap.slot_to_program(self) -> Int? {
  match @remedy {
    :retune(slot) | :add(slot) => slot
    else => none
  }
}

// The gaps among the `wanted` channels, in the order that they get any empty slots. No two remedies
// use the same slot, or one that's suggested for a transfer `ahead` of them.
pub fn gaps(radio: Radio, wanted: [Listed], scene: Scene, ahead: [Transfer] = []) -> List<Gap> {
  claim every host in wanted {
    if host.channel.tuning.tx is not none and not is_settled(host, radio, scene) {
      any gap in result { gap.host == host }
    }
  }

  claim every gap in result {
    wanted.has(gap.host)
      and gap.host.channel.tuning.tx is not none
      and not is_settled(gap.host, radio, scene)
      and (gap.direct_slot is none) == is_unlinked(gap.host, radio, scene)
  }

  open =
    wanted.filter(host => host.channel.tuning.tx is not none and not is_settled(host, radio, scene))
  var planned = copy radio, found = List<Gap>()
  for transfer in ahead {
    if transfer.slot is some(slot) { _ = planned.program(slot, transfer.original.channel) }
  }

  for host in in_order_of_need(open, scene) {
    direct_slot = slot_linked_to(radio, host, scene)
    gap = Gap { host, remedy: remedy_for(planned, host, scene), direct_slot }
    if gap.slot_to_program() is some(slot) { _ = planned.program(slot, host.channel) }
    found.push(gap)
  }

  found
}

// Emergency channels come first. Otherwise the list's order holds, except that a repeater channel
// moves up ahead of its talkaround, which it will usually settle too.
fn in_order_of_need(hosts: [Listed], scene: Scene) -> List<Listed> {
  claim is_permutation(result, hosts)

  var order = List<Listed>()
  for host in hosts {
    talkaround = order.find_where(earlier => {
      earlier.channel.is_locked == host.channel.is_locked and is_talkaround_of(earlier, host, scene)
    })

    order.insert(talkaround else order.size, host)
  }

  order.sorted_by(host => not host.channel.is_locked)
}

// It sends and listens on a repeater channel's RX frequency, whatever its tones are.
fn is_talkaround_of(other: Listed, host: Listed, scene: Scene) -> Bool {
  (tuning, output) = (other.channel.tuning, host.channel.tuning.rx.frequency)
  tuning.rx.frequency == output
    and tuning.tx?.frequency == output
    and is_repeater_channel(host.channel.tuning, scene.on_air)
}

// Whether it would open the repeater that the host's channel implies, and listens on its output. A
// talkaround doesn't, though it's heard by a host who is near enough.
fn uses_repeater_of(content: Channel?, host: Listed) -> Bool {
  content is some(channel)
    and channel.tuning.tx is some(sent)
    and repeater_implied_by(host.channel) is some(repeater)
    and repeater.input.hears(sent)
    and channel.tuning.rx.frequency == repeater.output.frequency
}

fn remedy_for(radio: Radio, host: Listed, scene: Scene) -> Remedy {
  if radio.slots.find_where(content => settles(content, host, scene)) is some(at) {
    return :shares(at + 1)
  }

  tuning = host.channel.tuning
  trace = tracing.follow(tuning, tuning, scene.on_air, scene.known)
  if trace.ending != :heard { return :unworkable(trace) }
  if best_lookalike(radio, host, scene) is some(slot) { return :retune(slot) }
  if radio.slots.find_where(content => content is none) is some(at) { return :add(at + 1) }
  :no_room
}

// A slot that seems meant for this host channel, and isn't doing anything else here. One that's
// been changed already is left alone unless it has this name, as a copy from an older host list
// has.
fn best_lookalike(radio: Radio, host: Listed, scene: Scene) -> Int? {
  spare = compare(radio.channels(), [host], scene.on_air).filter(pair => {
    (slot, channel) = (pair.visitor.number, pair.visitor.channel)
    radio.can_program(slot)
      and (pair.has_same_name or not radio.is_changed(slot))
      and not scene.hosts.any(other => talks_with(channel, other, scene))
      and costs_no_link(channel, host.channel, scene)
      and emergency.crew_channel_at_stake(radio, slot, host.channel, scene.elsewhere) is none
  })

  spare.min_by(pair => (not pair.is_one_way(), not pair.has_same_name))?.visitor.number
}

// A slot that's named like a host's channel, but doesn't talk with it. `partner` is one that it
// does settle, so a talkaround is never renamed for the repeater's channel.
pub data Misnomer { pair: Pair, partner: Listed? }

// Leaves out the slots that a remedy will overwrite, and those whose settings are the host's own.
pub fn misnomers(pairs: [Pair], open_gaps: [Gap], scene: Scene) -> List<Misnomer> {
  var found = List<Misnomer>()
  for pair in pairs {
    slot = pair.visitor.number
    if not pair.is_misleading() or pair.visitor.channel.tuning == pair.host.channel.tuning {
      continue
    }

    if open_gaps.any(gap => gap.slot_to_program() == slot) { continue }
    if found.any(earlier => earlier.pair.visitor.number == slot) { continue }

    partner = pairs.first_where(other => {
      other.visitor.number == slot and settles(other.visitor.channel, other.host, scene)
    })

    // While the host's own channel can't be traced, it's too soon to say that the name is wrong.
    is_in_doubt = open_gaps.any(gap => gap.host == pair.host and gap.remedy is :unworkable(_))
    if is_in_doubt and partner is none { continue }
    found.push(Misnomer { pair, partner: partner?.host })
  }

  found
}

// The channel under a name that won't mislead. A locked one keeps its name, and so does one that's
// already named for its partner, which happens if the host uses a name twice.
pub fn Misnomer.renamed(self) -> Channel? {
  channel = @pair.visitor.channel
  better = Channel { ..channel, name: @partner?.channel.name else "HOME {channel.name}" }
  if channel.is_locked or better.is_named_like(channel) { none } else { better }
}

// What to put in one slot.
pub data Suggestion { slot: Int, channel: Channel }

pub fn suggestions(
  open_gaps: [Gap],
  open_misnomers: [Misnomer],
  ahead: [Transfer] = [],
) -> List<Suggestion> {
  ahead.filter_map(it => Suggestion { slot: try it.slot, channel: it.original.channel })
    + open_gaps.filter_map(gap => Suggestion {
      slot: try gap.slot_to_program(),
      channel: gap.host.channel,
    })
    + open_misnomers.filter_map(it => Suggestion {
      slot: it.pair.visitor.number,
      channel: try it.renamed(),
    })
}

// Takes each suggestion that costs no link. That's checked here, whatever was suggested.
pub fn accept_all(edit radio: Radio, suggested: [Suggestion], scene: Scene) {
  claim radio.arrived == old radio.arrived and loses_no_link(old radio.slots, radio.slots, scene)

  // Nor is the last slot with the settings of one of the crew's emergency channels lost.
  claim emergency.are_kept(old radio.slots, radio.slots, scene.elsewhere)

  // Nor is a slot lost that lacks only a repeater, which may be there after all.
  claim every at, before in old radio.slots {
    every host in scene.hosts {
      (if could_talk_with(before, host, scene) { could_talk_with(radio.slots[at], host, scene) })
        and (if uses_repeater_of(before, host) { uses_repeater_of(radio.slots[at], host) })
    }
  }

  // A slot that has a harmless suggestion does get a suggested channel.
  claim every suggestion in suggested {
    if is_harmless(suggestion, old radio.slots, scene) {
      is_as_suggested(suggestion.slot, radio.slots, suggested)
    }
  }

  // And nothing else is put in a slot, or taken out of one.
  claim every at, content in radio.slots {
    content == old radio.slots[at] or is_as_suggested(at + 1, radio.slots, suggested)
  }

  for suggestion in suggested {
    (slot, channel) = (suggestion.slot, suggestion.channel)
    if not radio.has_slot(slot) { continue }

    if costs_no_link(radio.slots[slot - 1], channel, scene)
        and emergency.crew_channel_at_stake(radio, slot, channel, scene.elsewhere) is none {
      _ = radio.program(slot, channel)
    }
  }
}

fn costs_no_link(before: Channel?, after: Channel?, scene: Scene) -> Bool {
  scene.hosts.all(host => {
    (not talks_with(before, host, scene) or talks_with(after, host, scene))
      and (not could_talk_with(before, host, scene) or could_talk_with(after, host, scene))
      and (not uses_repeater_of(before, host) or uses_repeater_of(after, host))
  })
}

spec fn is_harmless(suggestion: Suggestion, slots: [Channel?], scene: Scene) -> Bool {
  at = suggestion.slot - 1
  0 <= at < slots.size
    and not radio.is_locked(slots[at])
    and not retunes_an_emergency(slots[at], suggestion.channel, scene)
    and every host in scene.hosts {
      (if talks_with(slots[at], host, scene) { talks_with(suggestion.channel, host, scene) })
        and (if could_talk_with(slots[at], host, scene) {
          could_talk_with(suggestion.channel, host, scene)
        })
        and (if uses_repeater_of(slots[at], host) { uses_repeater_of(suggestion.channel, host) })
    }
}

spec fn retunes_an_emergency(before: Channel?, after: Channel, scene: Scene) -> Bool {
  before?.tuning != after.tuning and any listed in scene.elsewhere {
    listed.channel.is_locked and before?.tuning == listed.channel.tuning
  }
}

spec fn is_as_suggested(slot: Int, slots: [Channel?], suggested: [Suggestion]) -> Bool {
  1 <= slot <= slots.size and any suggestion in suggested {
    suggestion.slot == slot and slots[slot - 1] == suggestion.channel
  }
}

// Each slot still talks with every host channel that it did before.
spec fn loses_no_link(before: [Channel?], after: [Channel?], scene: Scene) -> Bool {
  before.size == after.size and every at in 0..before.size {
    every host in scene.hosts {
      if before[at] is some(was) and can_talk(was.tuning, host.channel.tuning, scene.on_air) {
        after[at] is some(now) and can_talk(now.tuning, host.channel.tuning, scene.on_air)
      }
    }
  }
}
