// The crew's links to the host's locked channels, and the slots that stand for its own in other
// zones. No change to a slot may cost the last of either.
import ./channel { Channel, Listed }
import ./emergency
import ./radio { Radio }
import ./scene { Scene, is_settled, settles, talks_with }

// Gives up, empties or edits a slot. Returns false, and changes nothing, if that's refused.
pub fn program(edit radio: Radio, slot: Int, content: Channel?, scene: Scene) -> Bool {
  // The crew can still call for help wherever they could before, and from as far away.
  claim keeps_lifelines(old radio.slots, radio.slots, scene)
  claim emergency.are_kept(old radio.slots, radio.slots, scene.elsewhere)

  // Any other change to an unlocked slot is made.
  claim result
    == ((old radio).can_program(slot)
      and keeps_lifelines(old radio.slots, (old radio.slots).with_item_at(slot - 1, content), scene)
      and emergency.are_kept(
        old radio.slots,
        (old radio.slots).with_item_at(slot - 1, content),
        scene.elsewhere,
      ))
  claim radio.arrived == old radio.arrived
  claim if result {
    radio.slots == (old radio.slots).with_item_at(slot - 1, content)
  } else {
    radio.slots == old radio.slots
  }

  radio.can_program(slot)
    and host_channels_at_stake(radio, slot, content, scene).is_empty()
    and emergency.crew_channel_at_stake(radio, slot, content, scene.elsewhere) is none
    and radio.program(slot, content)
}

// The host's locked channels that the crew would lose its last link to, or its last one that isn't
// direct only, if `content` went in this slot.
pub fn host_channels_at_stake(
  radio: Radio,
  slot: Int,
  content: Channel?,
  scene: Scene,
) -> List<Listed> {
  require radio.has_slot(slot)

  var after = copy radio.slots
  after[slot - 1] = content
  scene.hosts.filter(host => {
    host.channel.is_locked
      and talks_with(radio.slots[slot - 1], host, scene)
      and if is_settled(host, radio, scene) {
        not after.any(it => settles(it, host, scene))
      } else {
        not after.any(it => talks_with(it, host, scene))
      }
  })
}

spec fn keeps_lifelines(before: [Channel?], after: [Channel?], scene: Scene) -> Bool {
  every host in scene.hosts {
    if host.channel.is_locked {
      (if before.any(it => talks_with(it, host, scene)) {
        after.any(it => talks_with(it, host, scene))
      })
        and (if before.any(it => settles(it, host, scene)) {
          after.any(it => settles(it, host, scene))
        })
    }
  }
}
