// What surrounds the incident zone, and what it means for one of its slots to link with a host's
// channel there.
import ./air { Repeater, can_reach, can_talk, is_direct_only }
import ./channel { Channel, Listed }
import ./radio { Radio }

// The host's channels, and the repeaters that are on the air among all those that are known.
// `elsewhere` has the crew's channels outside the incident zone. They and its `zones` are in list
// order.
pub data Scene {
  hosts: List<Listed>,
  on_air: List<Repeater>,
  known: List<Repeater>,
  elsewhere: List<Listed> = [],
  zones: List<Text> = [],
}

pub fn talks_with(content: Channel?, host: Listed, scene: Scene) -> Bool {
  content is some(channel) and can_talk(channel.tuning, host.channel.tuning, scene.on_air)
}

// Whether they'd talk with every known repeater on the air.
pub fn could_talk_with(content: Channel?, host: Listed, scene: Scene) -> Bool {
  content is some(channel) and can_talk(channel.tuning, host.channel.tuning, scene.known)
}

// Whether it talks with the host's channel, and isn't direct only to it.
pub fn settles(content: Channel?, host: Listed, scene: Scene) -> Bool {
  talks_with(content, host, scene)
    and content is some(channel)
    and not is_direct_only(channel.tuning, host.channel.tuning, scene.on_air)
}

pub fn is_settled(host: Listed, radio: Radio, scene: Scene) -> Bool {
  radio.slots.any(content => settles(content, host, scene))
}

// No slot can both hear the host's channel and be heard on it.
pub spec fn is_unlinked(host: Listed, radio: Radio, scene: Scene) -> Bool {
  every content in radio.slots {
    if content is some(ours) {
      not (can_reach(ours.tuning, host.channel.tuning, scene.on_air)
        and can_reach(host.channel.tuning, ours.tuning, scene.on_air))
    }
  }
}

pub fn slot_linked_to(radio: Radio, host: Listed, scene: Scene) -> Int? {
  claim (result is none) == is_unlinked(host, radio, scene)

  (try radio.slots.find_where(content => talks_with(content, host, scene))) + 1
}
