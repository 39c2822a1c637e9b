// Who hears whom. Nothing here has a channel's name to look at, so a name can't affect the answer.
import json { Json }
import ./frequency { Frequency }
import ./tone { Tone }

// What a transmitter puts on the air.
pub data Signal is Json { frequency: Frequency, tone: Tone = :off }

// What a receiver listens for. With its tone off, it hears everything on its frequency.
pub data Receiver is Json { frequency: Frequency, tone: Tone = :off }

// A channel's settings. One that only receives has no `tx`.
pub data Tuning is Json { rx: Receiver, tx: Signal? }

// A repeater sends its output whenever it hears its input. The tone that opened it isn't passed on.
pub data Repeater is Json { name: Text, input: Receiver, output: Signal }

// The repeaters that a signal goes through, in order. It's empty from one radio straight to
// another.
pub type Route = List<Repeater>

pub fn Tuning.has_standard_tones(self) -> Bool {
  @rx.tone.is_standard() and (@tx?.tone else :off).is_standard()
}

pub fn Receiver.hears(self, signal: Signal) -> Bool {
  claim if @frequency != signal.frequency { not result }
  claim if @tone != :off and @tone != signal.tone { not result }
  claim if @frequency == signal.frequency and (@tone == :off or @tone == signal.tone) { result }

  @frequency == signal.frequency and (@tone == :off or @tone == signal.tone)
}

// What's on the air once `sent` has gone through the route's first `hops` repeaters.
pub fn signal_after(sent: Signal, route: [Repeater], hops: Size) -> Signal {
  if hops == 0 { sent } else { route[hops - 1].output }
}

// Every repeater of the route is on the air, and hears the transmitter before it.
spec fn is_relayed(sent: Signal, route: [Repeater], on_air: [Repeater]) -> Bool {
  every hop in 0..route.size {
    on_air.has(route[hop]) and route[hop].input.hears(signal_after(sent, route, hop))
  }
}

pub spec fn carries(sent: Signal, route: [Repeater], to: Receiver, on_air: [Repeater]) -> Bool {
  is_relayed(sent, route, on_air) and to.hears(signal_after(sent, route, route.size))
}

// A signal that a transmission causes, and how it got there.
type Echo { signal: Signal, route: Route }

spec fn includes(echoes: [Echo], signal: Signal) -> Bool {
  any echo in echoes { echo.signal == signal }
}

// Whatever a repeater would send on hearing `signal` is among the echoes.
spec fn is_followed(signal: Signal, echoes: [Echo], on_air: [Repeater]) -> Bool {
  every repeater in on_air {
    if repeater.input.hears(signal) { includes(echoes, repeater.output) }
  }
}

// Everything that's on the air while `sent` is, with the shortest routes first. Each signal is
// followed once, so repeaters that feed each other don't make this go round for ever.
fn echoes_of(sent: Signal, on_air: [Repeater]) -> List<Echo> {
  claim includes(result, sent)
  claim every echo in result { is_followed(echo.signal, result, on_air) }
  claim every echo in result {
    is_relayed(sent, echo.route, on_air)
      and echo.signal == signal_after(sent, echo.route, echo.route.size)
  }

  var echoes: List<Echo> = [Echo { signal: sent, route: [] }], next = 0
  while next < echoes.size {
    heard = copy echoes[next]
    for repeater in on_air {
      if repeater.input.hears(heard.signal)
          and not echoes.any(echo => echo.signal == repeater.output) {
        echoes.push(Echo { signal: repeater.output, route: heard.route + [repeater] })
      }
    }

    next += 1
  }

  echoes
}

// The echoes leave nothing out. Whichever route a signal takes, it's among them after each hop.
proof fn stays_among(
  echoes: [Echo],
  sent: Signal,
  route: [Repeater],
  hops: Size,
  on_air: [Repeater],
) {
  require includes(echoes, sent) and hops <= route.size
  require every echo in echoes { is_followed(echo.signal, echoes, on_air) }
  claim if is_relayed(sent, route, on_air) { includes(echoes, signal_after(sent, route, hops)) }

  if hops > 0 { stays_among(echoes, sent, route, hops - 1, on_air) }
}

// Finds a way for `sent` to be heard. It returns none only if there's no way, however long.
pub fn find_route(sent: Signal, to: Receiver, on_air: [Repeater]) -> Route? {
  claim if result is some(route) { carries(sent, route, to, on_air) }
  claim if result is none {
    every route: Route { not carries(sent, route, to, on_air) }
  }

  if to.hears(sent) { return Route() }

  // Most pairs of channels have nothing in common, and are ruled out here without a search.
  if not on_air.any(repeater => to.hears(repeater.output)) { return none }

  echoes = echoes_of(sent, on_air)
  prove every route: Route {
    if is_relayed(sent, route, on_air) { includes(echoes, signal_after(sent, route, route.size)) }
  } by {
    stays_among(echoes, sent, route, route.size, on_air)
  }

  (try echoes.first_where(echo => to.hears(echo.signal))).route
}

pub spec fn can_reach(from: Tuning, to: Tuning, on_air: [Repeater]) -> Bool {
  from.tx is some(sent) and any route: Route { carries(sent, route, to.rx, on_air) }
}

// Whether someone who transmits on `from` is heard by someone who listens on `to`.
pub fn reaches(from: Tuning, to: Tuning, on_air: [Repeater]) -> Bool {
  claim result == can_reach(from, to, on_air)

  from.tx is some(sent) and find_route(sent, to.rx, on_air) is not none
}

// Whether two channels are compatible.
pub fn can_talk(a: Tuning, b: Tuning, on_air: [Repeater]) -> Bool {
  claim result == (can_reach(a, b, on_air) and can_reach(b, a, on_air))

  // Nobody is told that a call for help will be heard, when nothing sends on the frequency that the
  // other side listens to, with the tone that it requires.
  claim if result { is_fed(a.rx, b.tx, on_air) and is_fed(b.rx, a.tx, on_air) }

  reaches(a, b, on_air) and reaches(b, a, on_air)
}

// Its radios send on one frequency and listen on another, and the repeaters let two of them talk.
pub fn is_repeater_channel(host: Tuning, on_air: [Repeater]) -> Bool {
  host.tx is some(sent) and sent.frequency != host.rx.frequency and can_talk(host, host, on_air)
}

// Whether `ours` talks with a repeater channel, but sends straight to its radios, as a talkaround
// does.
pub fn is_direct_only(ours: Tuning, host: Tuning, on_air: [Repeater]) -> Bool {
  ours.tx?.frequency == host.rx.frequency
    and is_repeater_channel(host, on_air)
    and can_talk(ours, host, on_air)
}

spec fn is_fed(receiver: Receiver, sent: Signal?, on_air: [Repeater]) -> Bool {
  sent is some(signal)
    and (suits(signal, receiver) or any repeater in on_air { suits(repeater.output, receiver) })
}

spec fn suits(signal: Signal, receiver: Receiver) -> Bool {
  signal.frequency == receiver.frequency and (receiver.tone == :off or receiver.tone == signal.tone)
}
