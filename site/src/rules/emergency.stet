// The crew's emergency channels in other zones, which come along to the incident zone. They go by
// their frequencies and tones, whatever a slot is called.
import ./channel { Channel, Listed }
import ./radio { Radio, has_settings }

// The locked channels whose settings no incident slot has. Those with equal settings count once, as
// first listed.
pub fn left_behind(radio: Radio, elsewhere: [Listed]) -> List<Listed> {
  claim every listed in elsewhere {
    if listed.channel.is_locked and not has_settings(radio.slots, listed.channel.tuning) {
      any found in result { found.channel.tuning == listed.channel.tuning }
    }
  }

  claim every found in result {
    elsewhere.has(found)
      and found.channel.is_locked
      and not has_settings(radio.slots, found.channel.tuning)
  }

  claim every later in 0..result.size {
    every earlier in 0..later {
      result[earlier].channel.tuning != result[later].channel.tuning
    }
  }

  var missing = List<Listed>()
  for listed in elsewhere {
    tuning = listed.channel.tuning
    if listed.channel.is_locked
        and not has_settings(radio.slots, tuning)
        and not missing.any(earlier => earlier.channel.tuning == tuning) {
      missing.push(listed)
    }
  }

  missing
}

// A locked channel of another zone, and the slot that's suggested for its copy if one is empty.
pub data Transfer { original: Listed, slot: Int? }

// Each gets its own slot number if that's still empty, or else the highest empty slot.
pub fn transfers(radio: Radio, wanted: [Listed]) -> List<Transfer> {
  claim result.map(transfer => transfer.original) == wanted

  // No channel is given up for a copy unless the technician chooses to.
  claim every transfer in result {
    if transfer.slot is some(slot) { radio.has_slot(slot) and radio.slots[slot - 1] is none }
  }

  var is_free = radio.slots.map(content => content is none), found = List<Transfer>()
  for original in wanted {
    invariant every at, free in is_free {
      if free { radio.slots[at] is none }
    }

    slot: Int? = if radio.has_slot(original.number) and is_free[original.number - 1] {
      original.number
    } else {
      is_free.find_last_where(it => it).map(at => at + 1)
    }

    if slot is some(number) { is_free[number - 1] = false }
    found.push(Transfer { original, slot })
  }

  found
}

// The crew's first emergency channel whose settings the incident zone would lose, if `content` went
// in this slot.
pub fn crew_channel_at_stake(
  radio: Radio,
  slot: Int,
  content: Channel?,
  elsewhere: [Listed],
) -> Listed? {
  require radio.has_slot(slot)
  claim (result is none)
    == are_kept(radio.slots, radio.slots.with_item_at(slot - 1, content), elsewhere)

  tuning = (try radio.slots[slot - 1]).tuning
  original = try elsewhere.first_where(it => it.channel.is_locked and it.channel.tuning == tuning)
  var after = copy radio.slots
  after[slot - 1] = content
  if has_settings(after, tuning) { none } else { original }
}

pub spec fn are_kept(before: [Channel?], after: [Channel?], elsewhere: [Listed]) -> Bool {
  every listed in elsewhere {
    if listed.channel.is_locked and has_settings(before, listed.channel.tuning) {
      has_settings(after, listed.channel.tuning)
    }
  }
}
