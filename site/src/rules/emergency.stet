// The crew's emergency channels in other zones, which come along to the incident zone. They go by
// their frequencies and tones, whatever a slot is called.
import ./air { Tuning }
import ./channel { Channel, Listed }
import ./radio { Radio }

pub fn has_settings(slots: [Channel?], tuning: Tuning) -> Bool {
  slots.any(content => content is some(channel) and channel.tuning == tuning)
}

// The first whose settings the incident zone would lose, if `content` went in this slot.
pub fn kept_for(radio: Radio, slot: Int, content: Channel?, elsewhere: [Listed]) -> Listed? {
  require radio.has_slot(slot)
  claim (result is none)
    == are_kept(radio.slots, radio.slots.with_item_at(slot - 1, content), elsewhere)

  tuning = (try radio.slots[slot - 1]).tuning
  original = try elsewhere.first_where(it => it.channel.is_locked and it.channel.tuning == tuning)
  var after = copy radio.slots
  after[slot - 1] = content
  if has_settings(after, tuning) { none } else { original }
}

pub spec fn are_kept(before: [Channel?], after: [Channel?], elsewhere: [Listed]) -> Bool {
  every listed in elsewhere {
    if listed.channel.is_locked and has_settings(before, listed.channel.tuning) {
      has_settings(after, listed.channel.tuning)
    }
  }
}
