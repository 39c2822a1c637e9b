// Everything that the technician has entered. The rest of the page is worked out from this.
import json { Json }
import ./air { Repeater, Tuning }
import ./channel { Channel, Listed, is_same_zone, name_key, zone_label, zone_named }
import ./columns { Unreadable }
import ./example
import ./listing { Listing }
import ./radio { Change, Radio }
import ./row
import ./zones { Choice, Zone, channels_in }

// Far more than any zone of a fire radio, and few enough to draw.
pub type SlotCount = Int where 1 <= it <= 999, "Enter a number from 1 to 999."
pub type ZoneCount = Int where it >= 1, "Enter a number from 1 up, or leave a blank."

pub table Side | title: Str      | fallback_name: Str {
  visitors     | "Visiting crew" | "Visitors"
  host         | "Host agency"   | "Host"
}

// `list` is the text as it was pasted.
pub data Agency is Json { name: Text = "", list: Text = "" }

// The technician's decisions, which are what Undo steps through.
pub data Plan is Json {
  zone: Choice = Choice {},
  changes: List<Change> = [],
  // The host's channels that this crew can do without.
  not_needed: List<Channel> = [],
  // The settings of the crew's own emergency channels that can stay in their other zones.
  own_not_needed: List<Tuning> = [],
  // Repeaters that neither list has, but that the technician says are there.
  assumed: List<Repeater> = [],
}

pub fn Plan.picking(self, zone: Choice) -> Plan {
  claim result.zone == zone and result == Plan { ..self, zone, changes: result.changes }
  claim if is_same_zone(zone.name, @zone.name) {
    result.changes == @changes
  } else {
    result.changes.is_empty()
  }

  Plan { ..self, zone, changes: if is_same_zone(zone.name, @zone.name) { @changes } else { [] } }
}

// Notes which zone the changes are for, even if it was picked automatically.
pub fn Plan.with_changes(self, zone: Str, changes: [Change]) -> Plan {
  claim result.changes_for(zone) == changes

  Plan {
    ..self,
    zone: if is_same_zone(zone, @zone.name) { @zone } else { Choice { name: zone } },
    changes,
  }
}

// Changes that were planned with no zone named still hold when the list has a lone one.
fn Plan.changes_for(self, zone: Str) -> List<Change> {
  if @zone.name == "" or is_same_zone(zone, @zone.name) { @changes } else { [] }
}

// A tick goes by the name key of a visitors' channel, and an off-air switch by a whole repeater.
pub type Mark = tick(Text) | off_air(Repeater)
pub Mark is Json

pub data LineCount is Json { mark: Mark, lines: Int }

pub data Job is Json {
  incident: Text = "",
  visitors: Agency = Agency {},
  host: Agency = Agency {},
  // Each zone has this many slots.
  slot_count: SlotCount = 16,
  // Without this, the radios hold just the zones that are listed.
  zone_count: ZoneCount? = none,
  // The name keys of the visitors' channels that were locked on the page, and not in their list.
  locked_names: List<Text> = [],
  off_air: List<Repeater> = [],
  // How many lines each mark had before the last edit, or before it lost one that's still
  // unchecked.
  line_counts: List<LineCount> = [],
  plan: Plan = Plan {},
}

pub const sample = Job {
  incident: example.incident,
  visitors: Agency { name: example.visitor_name, list: example.visitor_list },
  host: Agency { name: example.host_name, list: example.host_list },
}

pub fn Job.agency(self, side: Side) -> edit Agency {
  if side == :host { @host } else { @visitors }
}

pub fn Job.name_of(self, side: Side) -> Text {
  name = @agency(side).name.trim()
  if name.is_empty() { side.fallback_name } else { name }
}

// Says whose radios a printout is for, and where.
pub fn Job.heading(self) -> Text {
  agencies = "{@name_of(:visitors)} with {@name_of(:host)}"
  if @incident.is_blank() { agencies } else { "{@incident.trim()} · {agencies}" }
}

pub fn Job.has_example_list(self) -> Bool {
  @host.list == example.host_list or @visitors.list == example.visitor_list
}

// `visitors` and `host` are the lists as they read before this edit.
pub fn Job.set_list(edit self, side: Side, text: Str, visitors: Listing, host: Listing) {
  claim @agency(side).list == text
  claim @locked_names == old @locked_names and @off_air == old @off_air and @plan == old @plan

  // However the lists read afterwards, the page asks if a tick or a switch has lost a line.
  claim every lists: (Listing, Listing) {
    every mark: Mark {
      if @has(mark) and lines_with(mark, lists.0, lists.1) < lines_with(mark, visitors, host) {
        @has_to_ask(lists.0, lists.1)
      }
    }
  }

  // An edit that changes no line neither raises that question nor answers it.
  claim @has_to_ask(visitors, host) == (old self).has_to_ask(visitors, host)

  @line_counts = @counts_in(visitors, host)
  @agency(side).list = text
}

// A count that the lists fall short of stays, even if its mark has been taken off since.
fn Job.counts_in(self, visitors: Listing, host: Listing) -> List<LineCount> {
  claim every mark: Mark {
    if @has(mark) {
      any count in result {
        count.mark == mark and count.lines >= lines_with(mark, visitors, host)
      }
    }
  }

  claim every count: LineCount {
    if lines_with(count.mark, visitors, host) < count.lines {
      result.has(count) == @line_counts.has(count)
    }
  }

  lines = marks_of_lines(visitors, host)
  unchecked = @line_counts.filter(count => count.is_short(lines))
  unchecked
    + marks_of(@locked_names, @off_air)
      .filter(mark => not unchecked.any(count => count.mark == mark))
      .map(mark => LineCount { mark, lines: lines.count(line => line == mark) })
}

spec fn Job.has(self, mark: Mark) -> Bool {
  match mark {
    :tick(key) => @locked_names.has(key)
    :off_air(repeater) => @off_air.has(repeater)
  }
}

spec fn lines_with(mark: Mark, visitors: Listing, host: Listing) -> Int {
  match mark {
    :tick(key) => visitors.channels.count(it => name_key(it.channel.name) == key)
    :off_air(repeater) => (visitors.repeaters + host.repeaters).count(it => it == repeater)
  }
}

// A mark has no line, or has fewer than it had.
spec fn Job.has_to_ask(self, visitors: Listing, host: Listing) -> Bool {
  (any key in @locked_names { lines_with(:tick(key), visitors, host) == 0 })
    or (any repeater in @off_air {
      lines_with(:off_air(repeater), visitors, host) == 0 and not @plan.assumed.has(repeater)
    })
    or any count in @line_counts { lines_with(count.mark, visitors, host) < count.lines }
}

pub fn Job.set_locked(edit self, name: Str, is_locked: Bool) {
  claim every key: Text {
    @locked_names.has(key)
      == if key == name_key(name) { is_locked } else { (old @locked_names).has(key) }
  }

  claim self == Job { ..old self, locked_names: @locked_names }

  key = name_key(name)
  @locked_names.retain(other => other != key)
  if is_locked { @locked_names.push(key) }
}

pub fn Job.set_on_air(edit self, repeater: Repeater, is_on: Bool) {
  claim every other: Repeater {
    @off_air.has(other) == if other == repeater { not is_on } else { (old @off_air).has(other) }
  }

  claim self == Job { ..old self, off_air: @off_air }

  @off_air.retain(other => other != repeater)
  if not is_on { @off_air.push(repeater) }
}

// Adds the locks that were set on the page. A lock in the list itself can't be taken off there.
pub fn with_locks(channels: [Listed], locked_names: [Text]) -> List<Listed> {
  claim result.size == channels.size
  claim every at, listed in channels {
    (before, after) = (listed.channel, result[at].channel)
    result[at].number == listed.number
      and after == Channel { ..before, is_locked: after.is_locked }
      and after.is_locked == (before.is_locked or locked_names.has(name_key(before.name)))
  }

  channels.map(listed => {
    is_locked = listed.channel.is_locked or locked_names.has(name_key(listed.channel.name))
    Listed { ..listed, channel: Channel { ..listed.channel, is_locked } }
  })
}

fn marks_of(name_keys: [Text], repeaters: [Repeater]) -> List<Mark> {
  name_keys.map(key => Mark.tick(key)) + repeaters.map(repeater => Mark.off_air(repeater))
}

// The mark that would go on each line of the lists.
fn marks_of_lines(visitors: Listing, host: Listing) -> List<Mark> {
  claim every mark: Mark {
    result.count(line => line == mark) == lines_with(mark, visitors, host)
  }

  keys = visitors.channels.map(listed => name_key(listed.channel.name))
  marks_of(keys, visitors.repeaters + host.repeaters)
}

fn LineCount.is_short(self, lines: [Mark]) -> Bool { lines.count(line => line == @mark) < @lines }

// The ticks and off-air switches whose lines have been edited or removed since. There's no telling
// which, so the technician has to say that they can go. Those that are `thinned` have lost only
// some of their lines, and stay on the rest.
pub data LostMarks {
  locked_names: List<Text> = [],
  off_air: List<Repeater> = [],
  thinned: List<Mark> = [],
}

pub fn Job.lost_marks(self, visitors: Listing, host: Listing) -> LostMarks {
  claim result.is_empty() == not @has_to_ask(visitors, host)

  lines = marks_of_lines(visitors, host)
  locked_names = @locked_names.filter(key => not lines.has(:tick(key)))
  off_air = @off_air.filter(it => not lines.has(:off_air(it)) and not @plan.assumed.has(it))
  gone = marks_of(locked_names, off_air)
  thinned = @line_counts.filter(count => count.is_short(lines) and not gone.has(count.mark))
  LostMarks { locked_names, off_air, thinned: thinned.map(count => count.mark) }
}

pub fn LostMarks.is_empty(self) -> Bool {
  @locked_names.is_empty() and @off_air.is_empty() and @thinned.is_empty()
}

pub fn Job.forget(edit self, lost: LostMarks) {
  // The lines that are left keep their ticks and switches.
  claim every key in old @locked_names { @locked_names.has(key) or lost.locked_names.has(key) }
  claim every repeater in old @off_air { @off_air.has(repeater) or lost.off_air.has(repeater) }

  @locked_names.retain(key => not lost.locked_names.has(key))
  @off_air.retain(repeater => not lost.off_air.has(repeater))
  @line_counts.clear()
}

pub fn Job.incident_zone(self, visitors: Listing) -> Text? { @plan.zone.zone_among(visitors.zones) }

// The listed zones, and then the incident zone if it isn't one of them.
pub fn Job.zone_names(self, visitors: Listing) -> List<Text> {
  var names = copy visitors.zones
  if @incident_zone(visitors) is some(zone) and not names.has(zone) { names.push(zone) }
  names
}

pub fn Job.zone_limit(self, visitors: Listing) -> Int {
  claim if @zone_count is some(count) { result == count }
  claim if @zone_count is none and not visitors.zones.is_empty() { result == visitors.zones.size }

  @zone_count else max(visitors.zones.size, 1)
}

pub fn Job.has_too_many_zones(self, visitors: Listing) -> Bool {
  @zone_names(visitors).size > @zone_limit(visitors)
}

pub fn Job.has_room_for_a_zone(self, visitors: Listing) -> Bool {
  0 < visitors.zones.size < @zone_limit(visitors)
}

// The list's own rules apply to the name, or the download wouldn't read back.
pub fn require_new_zone_name(name: Str, visitors: Listing) {
  row.require_zone_name(name, "Zone")
  row.require_letter_or_digit(name)
  if zone_named(name, visitors.zones) is some(listed) {
    fail Unreadable { reason: "The list already has a {zone_label("zone", listed)}." }
  }
}

pub fn Job.overfull_zones(self, visitors: Listing) -> List<Text> {
  @zone_names(visitors).filter(zone => radio.load(@arrived_in(zone, visitors), @slot_count) is none)
}

pub fn Job.arrived_in(self, zone: Str, visitors: Listing) -> List<Listed> {
  claim result == with_locks(visitors.channels.filter(it => it.zone == zone), @locked_names)

  // A tick locks by name, in every zone.
  claim every listed in visitors.channels {
    if listed.zone == zone and @locked_names.has(name_key(listed.channel.name)) {
      any found in result {
        found.number == listed.number
          and found.channel.name == listed.channel.name
          and found.channel.is_locked
      }
    }
  }

  with_locks(channels_in(zone, visitors.channels), @locked_names)
}

// The incident zone as it's planned. There's none while a line is unreadable or a mark is lost,
// since an emergency channel's slot might then look free.
pub fn Job.finished_radio(self, visitors: Listing, host: Listing) -> Radio? {
  spec is_ready =
    visitors.is_usable() and host.is_usable() and @lost_marks(visitors, host).is_empty()
  spec all_fits = @zone_names(visitors).size <= @zone_limit(visitors)
    and every zone in @zone_names(visitors) { radio.fits(@arrived_in(zone, visitors), @slot_count) }
  claim result
    == if is_ready and all_fits and @incident_zone(visitors) is some(zone) {
      radio.reprogrammed(@arrived_in(zone, visitors), @slot_count, @plan.changes_for(zone))
    } else {
      none
    }

  // Whatever she has ticked is locked in the finished radio, or else is in another zone.
  claim if result is some(finished) {
    every key in @locked_names {
      (any content in finished.slots {
        content is some(channel) and channel.is_locked and name_key(channel.name) == key
      })
        or any listed in visitors.channels {
          @incident_zone(visitors) != listed.zone and name_key(listed.channel.name) == key
        }
    }
  }

  // Whatever she has switched off is still there to be left out of the traces.
  claim if result is not none {
    every repeater in @off_air {
      visitors.repeaters.has(repeater)
        or host.repeaters.has(repeater)
        or @plan.assumed.has(repeater)
    }
  }

  // What was planned for one zone is never done to another.
  claim if result is some(finished) and @incident_zone(visitors) is some(zone) {
    @plan.zone.name == ""
      or is_same_zone(zone, @plan.zone.name)
      or finished.slots == finished.arrived
  }

  if not visitors.is_usable() or not host.is_usable() { return none }
  if not @lost_marks(visitors, host).is_empty() { return none }
  if @has_too_many_zones(visitors) or not @overfull_zones(visitors).is_empty() { return none }

  zone = try @incident_zone(visitors)
  prove every key in @locked_names {
    any listed in visitors.channels { name_key(listed.channel.name) == key }
  }

  radio.reprogrammed(@arrived_in(zone, visitors), @slot_count, @plan.changes_for(zone))
}

// The whole radio as it's planned.
pub fn Job.finished_zones(self, visitors: Listing, host: Listing) -> List<Zone>? {
  claim (result is none) == (@finished_radio(visitors, host) is none)

  // Every listed zone is still in its place, and only the incident zone can be new.
  claim if result is some(all) {
    (every at, name in visitors.zones { at < all.size and all[at].name == name })
      and (any zone in all { @incident_zone(visitors) == zone.name })
      and every zone in all {
        visitors.zones.has(zone.name) or @incident_zone(visitors) == zone.name
      }
  }

  // Only the incident zone ever changes.
  claim if result is some(all) and @finished_radio(visitors, host) is some(finished) {
    every zone in all {
      if @incident_zone(visitors) == zone.name {
        zone.channels == finished.channels()
      } else {
        zone.channels
          == with_locks(visitors.channels.filter(it => it.zone == zone.name), @locked_names)
      }
    }
  }

  // No zone exceeds its slots, and no radio its zones.
  claim if result is some(all) {
    all.size <= @zone_limit(visitors)
      and every zone in all { radio.fits(zone.channels, @slot_count) }
  }

  (finished, incident) = (try @finished_radio(visitors, host), try @incident_zone(visitors))
  @zone_names(visitors).map(name => Zone {
    name,
    channels: if name == incident { finished.channels() } else { @arrived_in(name, visitors) },
  })
}
