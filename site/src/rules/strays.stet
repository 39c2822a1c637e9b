// Finds the planned channels that neither list accounts for.
import ./channel { Listed }
import ./radio { Radio, has_settings }
import ./scene { Scene, talks_with }

// The finished list's channels that talk with no host channel, and whose settings neither list has.
// Each was typed by hand, or else copied from a list that has since changed, such as the example's.
pub fn strays_in(radio: Radio, scene: Scene) -> List<Listed> {
  radio.channels().filter(listed => {
    tuning = listed.channel.tuning
    not has_settings(radio.arrived, tuning)
      and not scene.elsewhere.any(other => other.channel.tuning == tuning)
      and not scene.hosts.any(
        host => host.channel.tuning == tuning or talks_with(listed.channel, host, scene)
      )
  })
}
