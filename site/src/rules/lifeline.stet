// The crew's links to the host's locked channels, which no change to a slot may cut.
import ./advice { Scene, settles, talks_with }
import ./channel { Channel }
import ./radio { Radio }

// Gives up, empties or edits a slot. Returns false, and changes nothing, if that's refused.
pub fn program(edit radio: Radio, slot: Int, content: Channel?, scene: Scene) -> Bool {
  // The crew can still call for help wherever they could before, and from as far away.
  claim keeps_lifelines(old radio.slots, radio.slots, scene)

  // Any other change to an unlocked slot is made.
  claim result
    == ((old radio).can_program(slot)
      and keeps_lifelines(
        old radio.slots,
        (old radio.slots).with_item_at(slot - 1, content),
        scene,
      ))
  claim radio.arrived == old radio.arrived
  claim if result {
    radio.slots == (old radio.slots).with_item_at(slot - 1, content)
  } else {
    radio.slots == old radio.slots
  }

  radio.program(slot, content)
}

spec fn keeps_lifelines(before: [Channel?], after: [Channel?], scene: Scene) -> Bool {
  every host in scene.hosts {
    if host.channel.is_locked {
      (if before.any(it => talks_with(it, host, scene)) {
        after.any(it => talks_with(it, host, scene))
      })
        and (if before.any(it => settles(it, host, scene)) {
          after.any(it => settles(it, host, scene))
        })
    }
  }
}
