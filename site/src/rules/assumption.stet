// An assumed repeater is the technician's word about one of the host's channels. It stays in the
// plan, but counts only while the lists leave room for it.
import ./air { Receiver, Repeater, Route, Signal, Tuning, carries, find_route }
import ./channel { Listed }

// `listed` has the repeaters of both lists, whether they're on the air or not.
pub fn that_count(assumed: [Repeater], hosts: [Listed], listed: [Repeater]) -> List<Repeater> {
  claim every repeater: Repeater {
    result.has(repeater)
      == (assumed.has(repeater) and any host in hosts { stands_in(repeater, host, listed) })
  }

  // On its own channel, a guess never hides a real repeater's tone, or that it's off the air.
  claim every guess in result {
    every real in listed {
      real.input.frequency != guess.input.frequency
        or real.output.frequency != guess.output.frequency
        or (real.input.tone != :off and real.input.tone != guess.input.tone)
    }
  }

  assumed.filter(repeater => {
    sent = Signal { frequency: repeater.input.frequency, tone: repeater.input.tone }
    rx = Receiver { frequency: repeater.output.frequency, tone: repeater.output.tone }
    hosts.any(host => host.channel.tuning == Tuning { rx, tx: sent })
      and find_route(sent, Receiver { frequency: rx.frequency }, listed) is none
  })
}

// It has just this channel's frequencies and tones, and the listed repeaters don't carry the
// channel's calls to its RX frequency, with any tone.
spec fn stands_in(repeater: Repeater, host: Listed, listed: [Repeater]) -> Bool {
  rx = host.channel.tuning.rx
  host.channel.tuning.tx is some(sent)
    and (repeater.input.frequency, repeater.input.tone) == (sent.frequency, sent.tone)
    and (repeater.output.frequency, repeater.output.tone) == (rx.frequency, rx.tone)
    and every route: Route {
      not carries(sent, route, Receiver { frequency: rx.frequency }, listed)
    }
}
