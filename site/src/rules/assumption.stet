// An assumed repeater is the technician's word about one of the host's channels. It stays in the
// plan, but counts only while the lists leave room for it.
import ./air { Receiver, Repeater, Route, Signal, Tuning, carries, find_route }
import ./channel { Channel, Listed }
import ./tracing { Trace }

// Form ICS 205 lists repeater channels but not the repeaters. This is the one that such a channel
// implies.
pub fn repeater_implied_by(channel: Channel) -> Repeater? {
  (input, output) = try input_and_output_for(channel.tuning)
  Repeater { name: "{channel.name} repeater", input, output }
}

// Which tones it really uses isn't known, so it's given just the channel's own.
fn input_and_output_for(tuning: Tuning) -> (Receiver, Signal)? {
  (sent, rx) = (try tuning.tx, tuning.rx)
  if sent.frequency == rx.frequency { return none }

  input = Receiver { frequency: sent.frequency, tone: sent.tone }
  (input, Signal { frequency: rx.frequency, tone: rx.tone })
}

// The repeater that the technician can assume, given the `trace` of a call between two radios on
// the host's channel. None is offered if a known one is to blame, or if it wouldn't count.
pub fn to_offer(host: Listed, trace: Trace, listed: [Repeater]) -> Repeater? {
  if trace.ending != :wrong_frequency { return none }
  that_count([try repeater_implied_by(host.channel)], [host], listed).first()
}

// `listed` has the repeaters of both lists, whether they're on the air or not.
pub fn that_count(assumed: [Repeater], hosts: [Listed], listed: [Repeater]) -> List<Repeater> {
  claim every repeater: Repeater {
    result.has(repeater)
      == (assumed.has(repeater) and any host in hosts { stands_in(repeater, host, listed) })
  }

  // On its own channel, a guess never hides a real repeater's tone, or that it's off the air.
  claim every guess in result {
    every real in listed {
      real.input.frequency != guess.input.frequency
        or real.output.frequency != guess.output.frequency
        or (real.input.tone != :off and real.input.tone != guess.input.tone)
    }
  }

  assumed.filter(repeater => {
    settings = some((repeater.input, repeater.output))
    found = hosts.first_where(host => input_and_output_for(host.channel.tuning) == settings)
    found is some(host) and not is_relayed(host.channel.tuning, listed)
  })
}

// The listed repeaters carry the channel's calls to its RX frequency, whatever tone they send.
fn is_relayed(tuning: Tuning, listed: [Repeater]) -> Bool {
  tuning.tx is some(sent)
    and find_route(sent, Receiver { frequency: tuning.rx.frequency }, listed) is not none
}

// It has just this channel's frequencies and tones, and the listed repeaters don't carry the
// channel's calls to its RX frequency, with any tone.
spec fn stands_in(repeater: Repeater, host: Listed, listed: [Repeater]) -> Bool {
  rx = host.channel.tuning.rx
  host.channel.tuning.tx is some(sent)
    and (repeater.input.frequency, repeater.input.tone) == (sent.frequency, sent.tone)
    and (repeater.output.frequency, repeater.output.tone) == (rx.frequency, rx.tone)
    and every route: Route {
      not carries(sent, route, Receiver { frequency: rx.frequency }, listed)
    }
}
