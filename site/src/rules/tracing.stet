// Follows one transmission, to say where it stops and why.
import ./air { Receiver, Repeater, Route, Signal, Tuning, can_reach, find_route, signal_after }
import ./frequency

pub type Ending =
  | heard
  | never_sent
  | wrong_tone
  | wrong_frequency
  | repeater_shut(Repeater)
  | repeater_off(Repeater)

// `passed` has the repeaters that did relay the signal.
pub data Trace { sent: Signal?, passed: Route, to: Receiver, ending: Ending }

// `known` has the repeaters that are off the air too, since one of them may be the reason.
pub fn follow(from: Tuning, to: Tuning, on_air: [Repeater], known: [Repeater]) -> Trace {
  claim (result.ending == :heard) == can_reach(from, to, on_air)

  sent = from.tx else return Trace { sent: none, passed: [], to: to.rx, ending: :never_sent }
  if find_route(sent, to.rx, on_air) is some(passed) {
    return Trace { sent, passed, to: to.rx, ending: :heard }
  }

  if find_route(sent, without_tone(to.rx), on_air) is some(passed) {
    return Trace { sent, passed, to: to.rx, ending: :wrong_tone }
  }

  (passed, repeater) = missing_link(sent, to.rx, on_air, known)
    else return Trace { sent, passed: [], to: to.rx, ending: :wrong_frequency }
  ending: Ending = if on_air.has(repeater) {
    :repeater_shut(repeater)
  } else {
    :repeater_off(repeater)
  }

  Trace { sent, passed, to: to.rx, ending }
}

fn without_tone(receiver: Receiver) -> Receiver { Receiver { frequency: receiver.frequency } }

// A repeater whose frequencies would complete the path, with the route that leads up to it. Several
// often share their frequencies and are chosen by tone, so one that the tone would open comes
// first.
fn missing_link(
  sent: Signal,
  to: Receiver,
  on_air: [Repeater],
  known: [Repeater],
) -> (Route, Repeater)? {
  useful =
    known.filter(repeater => find_route(repeater.output, without_tone(to), on_air) is not none)
  for repeater in useful {
    if find_route(sent, repeater.input, on_air) is some(route) { return (route, repeater) }
  }

  for repeater in useful {
    if find_route(sent, without_tone(repeater.input), on_air) is some(route) {
      return (route, repeater)
    }
  }

  none
}

// The repeater at which the signal stopped, if it stopped at one.
pub fn Trace.stopped_at(self) -> Repeater? {
  match @ending {
    :repeater_shut(repeater) | :repeater_off(repeater) => repeater
    else => none
  }
}

pub fn Trace.explain(self) -> Text {
  sent = @sent else return "This channel only receives, so nothing is sent."
  last = signal_after(sent, @passed, @passed.size)
  actual = "{@passed.last()?.name else "the sender"} sends {last.tone.phrase()}"
  gap = frequency.show_gap(sent.frequency, @to.frequency)
  match @ending {
    :heard if @passed.is_empty() => "Straight from radio to radio."
    :heard => "Relayed by {@passed.map(repeater => repeater.name).join(", then ")}."
    :never_sent => panic("something was sent")
    :wrong_tone => "The listener requires {@to.tone.phrase()}, but {actual}."
    :repeater_shut(repeater) =>
      "{repeater.name} opens only for {repeater.input.tone.phrase()}, but {actual}."
    :repeater_off(repeater) => "It needs {repeater.name}, which is off the air."
    :wrong_frequency => "The frequencies are {gap} apart, and no repeater carries it across."
  }
}
