// Everything that the technician has entered. The rest of the page is worked out from this.
import json { Json }
import ./air { Repeater }
import ./channel { Channel, Listed, name_key }
import ./example
import ./listing { Listing }
import ./radio { Change, Radio }

// Far more than any zone of a fire radio, and few enough to draw.
pub type SlotCount = Int where 1 <= it <= 999, "Enter a number from 1 to 999."

pub table Side | title: Str      | fallback_name: Str {
  visitors     | "Visiting crew" | "Visitors"
  host         | "Host agency"   | "Host"
}

// `list` is the text as it was pasted.
pub data Agency is Json { name: Text = "", list: Text = "" }

// The technician's decisions, which are what Undo steps through.
pub data Plan is Json {
  changes: List<Change> = [],
  // The host's channels that this crew can do without.
  not_needed: List<Channel> = [],
  // Repeaters that neither list has, but that the technician says are there.
  assumed: List<Repeater> = [],
}

pub data Job is Json {
  incident: Text = "",
  visitors: Agency = Agency {},
  host: Agency = Agency {},
  slot_count: SlotCount = 16,
  // The name keys of the visitors' channels that were locked on the page, and not in their list.
  locked_names: List<Text> = [],
  off_air: List<Repeater> = [],
  plan: Plan = Plan {},
}

pub const sample = Job {
  incident: example.incident,
  visitors: Agency { name: example.visitor_name, list: example.visitor_list },
  host: Agency { name: example.host_name, list: example.host_list },
}

pub fn Job.agency(self, side: Side) -> edit Agency {
  if side == :host { @host } else { @visitors }
}

pub fn Job.name_of(self, side: Side) -> Text {
  name = @agency(side).name.trim()
  if name.is_empty() { side.fallback_name } else { name }
}

// Says whose radios a printout is for, and where.
pub fn Job.heading(self) -> Text {
  agencies = "{@name_of(:visitors)} with {@name_of(:host)}"
  if @incident.is_blank() { agencies } else { "{@incident.trim()} · {agencies}" }
}

pub fn Job.has_example_list(self) -> Bool {
  @host.list == example.host_list or @visitors.list == example.visitor_list
}

pub fn Job.set_locked(edit self, name: Str, is_locked: Bool) {
  claim every key: Text {
    @locked_names.has(key)
      == if key == name_key(name) { is_locked } else { (old @locked_names).has(key) }
  }

  claim self == Job { ..old self, locked_names: @locked_names }

  key = name_key(name)
  @locked_names.retain(other => other != key)
  if is_locked { @locked_names.push(key) }
}

pub fn Job.set_on_air(edit self, repeater: Repeater, is_on: Bool) {
  claim every other: Repeater {
    @off_air.has(other) == if other == repeater { not is_on } else { (old @off_air).has(other) }
  }

  claim self == Job { ..old self, off_air: @off_air }

  @off_air.retain(other => other != repeater)
  if not is_on { @off_air.push(repeater) }
}

// Adds the locks that were set on the page. A lock in the list itself can't be taken off there.
pub fn with_locks(channels: [Listed], locked_names: [Text]) -> List<Listed> {
  claim result.size == channels.size
  claim every at, listed in channels {
    (before, after) = (listed.channel, result[at].channel)
    result[at].number == listed.number
      and after == Channel { ..before, is_locked: after.is_locked }
      and after.is_locked == (before.is_locked or locked_names.has(name_key(before.name)))
  }

  channels.map(listed => {
    is_locked = listed.channel.is_locked or locked_names.has(name_key(listed.channel.name))
    Listed { ..listed, channel: Channel { ..listed.channel, is_locked } }
  })
}

// The ticks and off-air switches whose lines have been edited or removed since. There's no telling
// which, so the technician has to say that they can go.
pub data LostMarks { locked_names: List<Text> = [], off_air: List<Repeater> = [] }

pub fn Job.lost_marks(self, visitors: Listing, host: Listing) -> LostMarks {
  keys = visitors.channels.map(listed => name_key(listed.channel.name))
  known = visitors.repeaters + host.repeaters + @plan.assumed
  LostMarks {
    locked_names: @locked_names.filter(key => not keys.has(key)),
    off_air: @off_air.filter(repeater => not known.has(repeater)),
  }
}

pub fn LostMarks.is_empty(self) -> Bool { @locked_names.is_empty() and @off_air.is_empty() }

pub fn Job.forget(edit self, lost: LostMarks) {
  @locked_names.retain(key => not lost.locked_names.has(key))
  @off_air.retain(repeater => not lost.off_air.has(repeater))
}

// The radio as it's planned. There's none while a line is unreadable or a mark is lost, since an
// emergency channel's slot might then look free.
pub fn Job.finished_radio(self, visitors: Listing, host: Listing) -> Radio? {
  spec is_ready =
    visitors.is_usable() and host.is_usable() and @lost_marks(visitors, host).is_empty()
  spec planned =
    radio.reprogrammed(with_locks(visitors.channels, @locked_names), @slot_count, @plan.changes)
  claim result == if is_ready { planned } else { none }

  // Whatever she has ticked is locked in the finished radio.
  claim if result is some(finished) {
    every key in @locked_names {
      any content in finished.slots {
        content is some(channel) and channel.is_locked and name_key(channel.name) == key
      }
    }
  }

  // Whatever she has switched off is still there to be left out of the traces.
  claim if result is not none {
    every repeater in @off_air {
      visitors.repeaters.has(repeater)
        or host.repeaters.has(repeater)
        or @plan.assumed.has(repeater)
    }
  }

  if not visitors.is_usable() or not host.is_usable() { return none }
  if not @lost_marks(visitors, host).is_empty() { return none }
  radio.reprogrammed(with_locks(visitors.channels, @locked_names), @slot_count, @plan.changes)
}
