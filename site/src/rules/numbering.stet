// Gives the crew's channels the host's numbers, so that "go to channel 3" means the same to both.
import ./air { Repeater, can_talk }
import ./channel { Channel, Listed }
import ./radio { Radio, is_locked }

// The radio with its channels moved to the host's numbers. A locked channel stays put, so its slot
// isn't given away, and it's given no other.
pub fn matched(radio: Radio, hosts: [Listed], on_air: [Repeater]) -> Radio {
  // No channel is lost, added or altered.
  claim is_permutation(result.slots, radio.slots) and result.arrived == radio.arrived

  // The crew can still turn the knob to each emergency channel that they know, or that's planned.
  claim every at, content in radio.slots {
    if is_locked(content) { result.slots[at] == content }
  }

  // Every number that can be given is, and nothing moves if that's so already.
  claim is_in_order(result.slots, hosts, on_air)
  claim if is_in_order(radio.slots, hosts, on_air) { result == radio }

  // A channel that matches none of the host's moves only if its slot is given away.
  claim every at, content in radio.slots {
    if content is not none and every host in hosts { not matches(content, host, on_air) } {
      result.slots[at] == content
        or is_spoken_for(result.slots[at], at + 1, hosts.size, hosts, on_air)
    }
  }

  var order = Order(radio.slots)
  order.give_numbers(hosts, on_air)
  order.leave_the_rest()
  order.place_the_pushed_out()

  var after = copy radio
  after.rearrange(order.placed)
  after
}

// Straight after matching, there's nothing more to move.
pub proof fn once_is_enough(radio: Radio, hosts: [Listed], on_air: [Repeater]) {
  claim if matched(radio, hosts, on_air) returns once
      and matched(once, hosts, on_air) returns twice {
    twice == once
  }
}

// Each host's channel has a match in the slot with its number, unless there's no such slot, or that
// slot or else each of its matches is spoken for.
spec fn is_in_order(slots: [Channel?], hosts: [Listed], on_air: [Repeater]) -> Bool {
  every turn in 0..hosts.size { is_served(slots, [], turn, hosts, on_air) }
}

// The same for one host's channel, while some of the crew's are still `waiting` for a slot.
spec fn is_served(
  slots: [Channel?],
  waiting: [Channel?],
  turn: Int,
  hosts: [Listed],
  on_air: [Repeater],
) -> Bool {
  host = hosts[turn]
  not (1 <= host.number <= slots.size)
    or is_spoken_for(slots[host.number - 1], host.number, turn + 1, hosts, on_air)
    or ((every content in waiting { not matches(content, host, on_air) })
      and every at, content in slots {
        if matches(content, host, on_air) { is_spoken_for(content, at + 1, turn, hosts, on_air) }
      })
}

// It's locked, or has its number from one of the host's first `turns` channels.
spec fn is_spoken_for(
  content: Channel?,
  slot: Int,
  turns: Int,
  hosts: [Listed],
  on_air: [Repeater],
) -> Bool {
  is_locked(content) or any turn, host in hosts {
    turn < turns and host.number == slot and matches(content, host, on_air)
  }
}

spec fn matches(content: Channel?, host: Listed, on_air: [Repeater]) -> Bool {
  opaque

  claim if content is none { not result }

  content is some(ours)
    and ours.tuning.tx is some(sent)
    and host.channel.tuning.tx?.frequency == sent.frequency
    and host.channel.tuning.rx.frequency == ours.tuning.rx.frequency
    and can_talk(host.channel.tuning, ours.tuning, on_air)
}

// Each channel of `before` is either still `waiting` in its old slot, or `placed` in its new one.
type Order { before: List<Channel?>, waiting: List<Channel?>, placed: List<Channel?> }
  claim @waiting.size == @before.size and @placed.size == @before.size
  claim every content: Channel? {
    @waiting.count_of(content) + @placed.count_of(content)
      == @before.count_of(content) + (if content is none { @before.size } else { 0 })
  }

fn Order.new(slots: [Channel?]) -> Order {
  claim result.before == slots
  claim every at, content in slots {
    result.placed[at] == (if is_locked(content) { content } else { none })
      and result.waiting[at] == (if is_locked(content) { none } else { content })
  }

  var order = Order {
    before: slots,
    waiting: slots,
    placed: List<Channel?>.filled(slots.size, none),
  }

  for at, content in slots {
    if is_locked(content) { order.place(at, at) }
  }

  order
}

fn Order.give_numbers(edit self, hosts: [Listed], on_air: [Repeater]) {
  proved require @stands_still(0, hosts, on_air)
  claim @before == old @before and @has_served(hosts.size, hosts, on_air)
  claim if is_in_order(@before, hosts, on_air) { @stands_still(hosts.size, hosts, on_air) }

  for turn, host in hosts {
    invariant @before == old @before and @has_served(turn, hosts, on_air)
    invariant if is_in_order(@before, hosts, on_air) { @stands_still(turn, hosts, on_air) }

    if not (1 <= host.number <= @placed.size) { continue }
    to = host.number - 1
    if @placed[to] is none and @match_for(host, on_air) is some(from) { @place(from, to) }
  }
}

// The host's first `turns` channels are served, and that has moved only their matches.
spec fn Order.has_served(self, turns: Int, hosts: [Listed], on_air: [Repeater]) -> Bool {
  (every turn in 0..turns { is_served(@placed, @waiting, turn, hosts, on_air) })
    and every at, content in @before {
      (@placed[at] is none or is_spoken_for(@placed[at], at + 1, turns, hosts, on_air))
        and if is_locked(content) {
          @placed[at] == content
        } else {
          @waiting[at] == content
            or (@waiting[at] is none and any host in hosts { matches(content, host, on_air) })
        }
    }
}

// Just the channels that are spoken for have been placed, each in its old slot.
spec fn Order.stands_still(self, turns: Int, hosts: [Listed], on_air: [Repeater]) -> Bool {
  every at, content in @before {
    if is_spoken_for(content, at + 1, turns, hosts, on_air) {
      @placed[at] == content and @waiting[at] is none
    } else {
      @placed[at] is none and @waiting[at] == content
    }
  }
}

// The waiting match that has the host's number already, or else the lowest.
fn Order.match_for(self, host: Listed, on_air: [Repeater]) -> Size? {
  at = host.number - 1
  if is_match(@waiting[at], host, on_air) { return at }
  @waiting.find_where(content => is_match(content, host, on_air))
}

// The rest stay where they are, unless their slot was given away.
fn Order.leave_the_rest(edit self) {
  claim @before == old @before
  claim every at in 0..@before.size { @has_left(at, old self) }

  for at in 0..@placed.size {
    invariant every other in 0..@before.size {
      if other < at {
        @has_left(other, old self)
      } else {
        @placed[other] == old @placed[other] and @waiting[other] == old @waiting[other]
      }
    }

    if @placed[at] is none { @place(at, at) }
  }
}

spec fn Order.has_left(self, at: Int, was: Order) -> Bool {
  if was.placed[at] is none {
    @placed[at] == was.waiting[at] and @waiting[at] is none
  } else {
    @placed[at] == was.placed[at] and @waiting[at] == was.waiting[at]
  }
}

// Those that are pushed out take the lowest empty slots, in the order of their old ones.
fn Order.place_the_pushed_out(edit self) {
  claim never panics
  claim @before == old @before and is_permutation(@placed, @before)
  claim @has_only_filled(old self)

  for at in 0..@waiting.size {
    invariant @before == old @before and @has_only_filled(old self)

    if @waiting[at] is none { continue }
    prove @waiting.count_of(none) < @waiting.size
    lowest = @placed.find_where(content => content is none)
      else panic("each channel had a slot, so one is left for each that's pushed out")
    @place(at, lowest)
  }

  prove @waiting.count_of(none) == @before.size
  prove every content: Channel? { content is none or @waiting.count_of(content) == 0 }
}

// Only empty slots have changed, and only to channels that were waiting.
spec fn Order.has_only_filled(self, was: Order) -> Bool {
  every at, content in was.placed {
    @placed[at] == content or (content is none and was.waiting.has(@placed[at]))
  }
}

fn Order.place(edit self, from: Size, to: Size) {
  require from < @waiting.size and to < @placed.size and @placed[to] is none
  claim @before == old @before
  claim @placed == (old @placed).with_item_at(to, old @waiting[from])
  claim @waiting == (old @waiting).with_item_at(from, none)

  @placed[to] = @waiting[from].take()
}

fn is_match(content: Channel?, host: Listed, on_air: [Repeater]) -> Bool {
  claim result == matches(content, host, on_air)

  theirs = host.channel.tuning
  content is some(ours)
    and ours.tuning.rx.frequency == theirs.rx.frequency
    and ours.tuning.tx?.frequency == theirs.tx?.frequency
    and can_talk(ours.tuning, theirs, on_air)
}
