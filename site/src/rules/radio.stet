// The incident zone of the visitors' radio. Every finished list is one of these, so it keeps the
// two rules below.
import json { Json }
import ./air { Tuning }
import ./channel { Channel, Listed }

// Each list has an entry for every slot, which is none if the slot is empty.
pub type Radio { pub readonly arrived: List<Channel?>, pub readonly slots: List<Channel?> }
  // It never gains a slot.
  claim @slots.size == @arrived.size
  // A channel that arrived locked is still in its slot, exactly as it was.
  claim every at in 0..@arrived.size {
    if is_locked(@arrived[at]) { @slots[at] == @arrived[at] }
  }

// One line of the reprogramming list. Slots count from 1, as on the radio's knob.
pub data Change is Json { slot: Int, before: Channel?, after: Channel? }

pub fn is_locked(content: Channel?) -> Bool { content is some(channel) and channel.is_locked }

pub fn has_settings(slots: [Channel?], tuning: Tuning) -> Bool {
  slots.any(content => content is some(channel) and channel.tuning == tuning)
}

// Returns none unless each channel has a slot to itself, since none may be dropped to make room.
pub fn load(channels: [Listed], slot_count: Size) -> Radio? {
  claim (result is not none) == fits(channels, slot_count)
  claim if result is some(radio) {
    radio.slots == radio.arrived
      and radio.slots.size == slot_count
      and holds_just(radio.slots, channels)
  }

  var slots = List<Channel?>.filled(slot_count, none)
  for listed in channels {
    if not (1 <= listed.number <= slot_count) or slots[listed.number - 1] is not none {
      return none
    }

    slots[listed.number - 1] = listed.channel
  }

  Radio { arrived: slots, slots }
}

pub spec fn fits(channels: [Listed], slot_count: Size) -> Bool {
  every at in 0..channels.size {
    1 <= channels[at].number <= slot_count
      and every earlier in 0..at { channels[earlier].number != channels[at].number }
  }
}

// Each channel is in its own slot, and every other slot is empty.
pub spec fn holds_just(slots: [Channel?], channels: [Listed]) -> Bool {
  (every listed in channels {
    1 <= listed.number <= slots.size and slots[listed.number - 1] == listed.channel
  })
    and every at, content in slots {
      content is none or any listed in channels { listed.number == at + 1 }
    }
}

pub fn Radio.has_slot(self, slot: Int) -> Bool { 1 <= slot <= @slots.size }

// A host's emergency channel is locked too once it's in a slot, so nothing else can take its place.
pub fn Radio.can_program(self, slot: Int) -> Bool {
  @has_slot(slot) and not is_locked(@slots[slot - 1])
}

// Fills or empties a slot. Returns false, and changes nothing, if it's locked or doesn't exist.
pub fn Radio.program(edit self, slot: Int, content: Channel?) -> Bool {
  claim result == (1 <= slot <= old @slots.size and not is_locked(old @slots[slot - 1]))
  claim if result {
    @slots == (old @slots).with_item_at(slot - 1, content)
  } else {
    @slots == old @slots
  }

  claim @arrived == old @arrived

  if not @can_program(slot) { return false }
  @slots[slot - 1] = content
  true
}

// Takes back whatever was planned for a slot, and the rest of any move that it was part of.
pub fn Radio.put_back(edit self, slot: Int) {
  require @has_slot(slot)
  claim @slots[slot - 1] == @arrived[slot - 1] and @arrived == old @arrived
  claim every at, content in old @slots {
    at == slot - 1 or @slots[at] == content or @is_sent_back(at, old @slots, [])
  }

  // The crew loses none of its own channels by it.
  claim every content in old @slots { not @has_lost(content) }

  displaced = replace(edit @slots[slot - 1], @arrived[slot - 1])
  @recover_lost([displaced])
}

// If the zone has lost the settings of one of these, each slot that arrived with them goes back.
// That can displace another channel in turn.
fn Radio.recover_lost(edit self, displaced: [Channel?]) {
  claim @arrived == old @arrived
  claim every content in displaced { not @has_lost(content) }
  claim every content in old @slots { not @has_lost(content) }
  claim every at, content in old @slots {
    @slots[at] == content or @is_sent_back(at, old @slots, displaced)
  }

  claim if every content in displaced { not (old self).has_lost(content) } { self == old self }

  var waiting: List<Channel?> = displaced
  while not waiting.is_empty() {
    invariant every tuning: Tuning {
      if has_settings(@arrived, tuning)
          and (has_settings(displaced, tuning) or has_settings(old @slots, tuning)) {
        has_settings(@slots, tuning) or has_settings(waiting, tuning)
      }
    }

    invariant every content in waiting { displaced.has(content) or (old @slots).has(content) }
    invariant every at, content in old @slots {
      @slots[at] == content or @is_sent_back(at, old @slots, displaced)
    }

    channel = waiting.remove(waiting.size - 1) else continue
    if not has_settings(@slots, channel.tuning) { waiting += @reset_homes_of(channel.tuning) }
  }
}

// Makes each slot that arrived with these settings as it was, and returns what those slots held.
fn Radio.reset_homes_of(edit self, tuning: Tuning) -> List<Channel?> {
  claim @arrived == old @arrived
  claim every at, content in old @slots {
    if @arrived[at]?.tuning == tuning {
      @slots[at] == @arrived[at] and result.has(content)
    } else {
      @slots[at] == content
    }
  }

  claim every content in result {
    any at, home in @arrived { home?.tuning == tuning and content == old @slots[at] }
  }

  var displaced = List<Channel?>()
  for at, home in @arrived {
    if home?.tuning == tuning { displaced.push(replace(edit @slots[at], home)) }
  }

  displaced
}

// The slot is as it arrived, with settings that were in the zone `before`, or were `planned` for
// it. None of the slots that had them before has them now.
spec fn Radio.is_sent_back(self, at: Size, before: [Channel?], planned: [Channel?]) -> Bool {
  @arrived[at] is some(channel)
    and @slots[at] == channel
    and (has_settings(before, channel.tuning) or has_settings(planned, channel.tuning))
    and every other, content in before {
      if content?.tuning == channel.tuning { @slots[other]?.tuning != channel.tuning }
    }
}

// The zone arrived with these frequencies and tones, and no slot has them now.
spec fn Radio.has_lost(self, content: Channel?) -> Bool {
  content is some(channel)
    and has_settings(@arrived, channel.tuning)
    and not has_settings(@slots, channel.tuning)
}

// Puts the same channels in another order, in which each locked one still has its slot.
pub fn Radio.rearrange(edit self, take order: List<Channel?>) {
  proved require order.size == @slots.size and is_permutation(order, @slots)
  proved require every at, content in @slots {
    if is_locked(content) { order[at] == content }
  }

  @slots = order
}

pub fn Radio.is_changed(self, slot: Int) -> Bool {
  @has_slot(slot) and @slots[slot - 1] != @arrived[slot - 1]
}

// The finished list.
pub fn Radio.channels(self) -> List<Listed> {
  claim result.size <= @slots.size
  claim every listed in result {
    @has_slot(listed.number) and @slots[listed.number - 1] == listed.channel
  }

  claim every at in 0..@slots.size {
    if @slots[at] is some(channel) { result.has(Listed { number: at + 1, channel }) }
  }

  claim every at in 1..result.size { result[at - 1].number < result[at].number }

  var found = List<Listed>()
  for at, content in @slots {
    if content is some(channel) { found.push(Listed { number: at + 1, channel }) }
  }

  found
}

// The reprogramming list, which has just the slots that differ from how the radio arrived.
pub fn Radio.changes(self) -> List<Change> {
  claim every change in result {
    @is_changed(change.slot) and change == @change_at(change.slot - 1)
  }

  claim every at in 0..@slots.size {
    if @slots[at] != @arrived[at] { result.has(@change_at(at)) }
  }

  claim every change in result { not is_locked(change.before) }
  claim every at in 1..result.size { result[at - 1].slot < result[at].slot }

  var found = List<Change>()
  for at in 0..@slots.size {
    if @slots[at] != @arrived[at] { found.push(@change_at(at)) }
  }

  found
}

fn Radio.change_at(self, at: Size) -> Change {
  Change { slot: at + 1, before: @arrived[at], after: @slots[at] }
}

// The radio with the saved changes made. The list may have been edited since they were planned, and
// if that leaves out part of a move, the rest of it is left out too.
pub fn reprogrammed(channels: [Listed], slot_count: Size, changes: [Change]) -> Radio? {
  claim (result is not none) == fits(channels, slot_count)
  claim if result is some(radio) {
    radio.slots.size == slot_count and holds_just(radio.arrived, channels)
  }

  // The rest of the plan stays.
  claim if result is some(radio) and slot_by_slot(channels, slot_count, changes) is some(saved) {
    (every at, content in saved.slots {
      radio.slots[at] == content
        or radio.is_sent_back(at, saved.slots, changes.map(change => change.after))
    }) and (if every change in changes { not saved.has_lost(change.after) } { radio == saved })
  }

  // Whatever was saved, the crew can still turn the knob to each emergency channel that they know.
  claim if result is some(radio) {
    every listed in channels {
      if listed.channel.is_locked { radio.slots[listed.number - 1] == listed.channel }
    }
  }

  // However the list was edited, a channel that was moved is still somewhere in the zone.
  claim if result is some(radio) {
    every change in changes { not radio.has_lost(change.after) }
  }

  var radio = try slot_by_slot(channels, slot_count, changes)
  radio.recover_lost(changes.map(change => change.after))
  radio
}

// Makes each change whose slot still holds what it was meant to replace.
fn slot_by_slot(channels: [Listed], slot_count: Size, changes: [Change]) -> Radio? {
  claim (result is not none) == fits(channels, slot_count)
  claim if result is some(radio) {
    radio.slots.size == slot_count and holds_just(radio.arrived, channels)
  }

  // A slot holds what a saved change for it says. If there's none that applies, it's as it arrived.
  claim if result is some(radio) {
    every at, content in radio.slots {
      if any change in changes { change.applies_to(at + 1, radio.arrived[at]) } {
        any change in changes {
          change.applies_to(at + 1, radio.arrived[at]) and content == change.after
        }
      } else {
        content == radio.arrived[at]
      }
    }
  }

  var radio = try load(channels, slot_count)
  for change in changes {
    if radio.has_slot(change.slot) and radio.arrived[change.slot - 1] == change.before {
      _ = radio.program(change.slot, change.after)
    }
  }

  radio
}

spec fn Change.applies_to(self, slot: Int, arrived: Channel?) -> Bool {
  @slot == slot and @before == arrived and not is_locked(arrived)
}

// Only the reprogramming list is saved, and that's enough to get the same radio back.
pub proof fn changes_replay(radio: Radio, channels: [Listed]) {
  require fits(channels, radio.slots.size) and holds_just(radio.arrived, channels)
  claim reprogrammed(channels, radio.slots.size, radio.changes()) == radio
}
