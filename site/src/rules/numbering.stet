// Gives the crew's channels the host's numbers, so that "go to channel 3" means the same to both.
import ./air { Repeater, can_talk }
import ./channel { Channel, Listed }
import ./radio { Radio, is_locked }

// The radio with its channels moved to the host's numbers. A locked channel stays put, so its slot
// isn't given away, and it's given no other.
pub fn matched(radio: Radio, hosts: [Listed], on_air: [Repeater]) -> Radio {
  var after = copy radio
  after.rearrange(in_host_order(radio.slots, hosts, on_air))
  after
}

fn in_host_order(slots: [Channel?], hosts: [Listed], on_air: [Repeater]) -> List<Channel?> {
  var order = Order { waiting: slots, placed: List<Channel?>.filled(slots.size, none) }
  for at, content in slots {
    if is_locked(content) { order.place(at, at) }
  }

  for host in hosts {
    if not (1 <= host.number <= slots.size) { continue }
    to = host.number - 1
    if order.placed[to] is none and order.match_for(host, on_air) is some(from) {
      order.place(from, to)
    }
  }

  // The rest stay where they are, unless their slot was given away.
  for at in 0..slots.size {
    if order.placed[at] is none { order.place(at, at) }
  }

  for at in 0..slots.size {
    if order.waiting[at] is none { continue }
    lowest = order.placed.find_where(content => content is none)
      else panic("each channel had a slot, so one is left for each that's pushed out")
    order.place(at, lowest)
  }

  order.placed
}

// Each channel is either still `waiting` in its old slot, or has been `placed` in its new one.
type Order { waiting: List<Channel?>, placed: List<Channel?> }

fn Order.place(edit self, from: Size, to: Size) {
  require @placed[to] is none

  @placed[to] = @waiting[from].take()
}

// The waiting match that has the host's number already, or else the lowest.
fn Order.match_for(self, host: Listed, on_air: [Repeater]) -> Size? {
  at = host.number - 1
  if is_match(@waiting[at], host, on_air) { return at }
  @waiting.find_where(content => is_match(content, host, on_air))
}

fn is_match(content: Channel?, host: Listed, on_air: [Repeater]) -> Bool {
  theirs = host.channel.tuning
  content is some(ours)
    and ours.tuning.rx.frequency == theirs.rx.frequency
    and ours.tuning.tx?.frequency == theirs.tx?.frequency
    and can_talk(ours.tuning, theirs, on_air)
}
