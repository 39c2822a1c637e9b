// Everything that the technician has entered. The rest of the page is worked out from this.
import json { Json }
import ./air { Repeater, Tuning }
import ./channel { Channel, Listed, is_same_zone, name_key, zone_label, zone_named }
import ./columns { Unreadable }
import ./example
import ./listing { Listing }
import ./radio { Change, Radio }
import ./row
import ./zones { Choice, Zone, channels_in }

part marks

// Far more than any zone of a fire radio, and few enough to draw.
pub type SlotCount = Int where 1 <= it <= 999, "Enter a number from 1 to 999."
pub type ZoneCount = Int where it >= 1, "Enter a number from 1 up, or leave a blank."

pub table Side | title: Str      | fallback_name: Str {
  visitors     | "Visiting crew" | "Visitors"
  host         | "Host agency"   | "Host"
}

// `list` is the text as it was pasted.
pub data Agency is Json { name: Text = "", list: Text = "" }

// The technician's decisions, which are what Undo steps through.
pub data Plan is Json {
  zone: Choice = Choice {},
  changes: List<Change> = [],
  // The host's channels that this crew can do without.
  not_needed: List<Channel> = [],
  // The settings of the crew's own emergency channels that can stay in their other zones.
  own_not_needed: List<Tuning> = [],
  // Repeaters that neither list has, but that the technician says are there.
  assumed: List<Repeater> = [],
}

pub fn Plan.picking(self, zone: Choice) -> Plan {
  claim result.zone == zone and result == Plan { ..self, zone, changes: result.changes }
  claim if is_same_zone(zone.name, @zone.name) {
    result.changes == @changes
  } else {
    result.changes.is_empty()
  }

  Plan { ..self, zone, changes: if is_same_zone(zone.name, @zone.name) { @changes } else { [] } }
}

// Notes which zone the changes are for, even if it was picked automatically.
pub fn Plan.with_changes(self, zone: Str, changes: [Change]) -> Plan {
  claim result.changes_for(zone) == changes

  Plan {
    ..self,
    zone: if is_same_zone(zone, @zone.name) { @zone } else { Choice { name: zone } },
    changes,
  }
}

// Changes that were planned with no zone named still hold when the list has a lone one.
fn Plan.changes_for(self, zone: Str) -> List<Change> {
  if @zone.name == "" or is_same_zone(zone, @zone.name) { @changes } else { [] }
}

pub data Job is Json {
  incident: Text = "",
  visitors: Agency = Agency {},
  host: Agency = Agency {},
  // Each zone has this many slots.
  slot_count: SlotCount = 16,
  // Without this, the radios hold just the zones that are listed.
  zone_count: ZoneCount? = none,
  // The name keys of the visitors' channels that were locked on the page, and not in their list.
  locked_names: List<Text> = [],
  off_air: List<Repeater> = [],
  // How many lines each mark had before the last edit, or before it lost one that's still
  // unchecked.
  line_counts: List<LineCount> = [],
  plan: Plan = Plan {},
}

pub const sample = Job {
  incident: example.incident,
  visitors: Agency { name: example.visitor_name, list: example.visitor_list },
  host: Agency { name: example.host_name, list: example.host_list },
}

pub fn Job.agency(self, side: Side) -> edit Agency {
  if side == :host { @host } else { @visitors }
}

pub fn Job.name_of(self, side: Side) -> Text {
  name = @agency(side).name.trim()
  if name.is_empty() { side.fallback_name } else { name }
}

// Says whose radios a printout is for, and where.
pub fn Job.heading(self) -> Text {
  agencies = "{@name_of(:visitors)} with {@name_of(:host)}"
  if @incident.is_blank() { agencies } else { "{@incident.trim()} · {agencies}" }
}

pub fn Job.has_example_list(self) -> Bool {
  @host.list == example.host_list or @visitors.list == example.visitor_list
}

pub fn Job.incident_zone(self, visitors: Listing) -> Text? { @plan.zone.zone_among(visitors.zones) }

// The listed zones, and then the incident zone if it isn't one of them.
pub fn Job.zone_names(self, visitors: Listing) -> List<Text> {
  var names = copy visitors.zones
  if @incident_zone(visitors) is some(zone) and not names.has(zone) { names.push(zone) }
  names
}

pub fn Job.zone_limit(self, visitors: Listing) -> Int {
  claim if @zone_count is some(count) { result == count }
  claim if @zone_count is none and not visitors.zones.is_empty() { result == visitors.zones.size }

  @zone_count else max(visitors.zones.size, 1)
}

pub fn Job.has_too_many_zones(self, visitors: Listing) -> Bool {
  @zone_names(visitors).size > @zone_limit(visitors)
}

pub fn Job.has_room_for_a_zone(self, visitors: Listing) -> Bool {
  0 < visitors.zones.size < @zone_limit(visitors)
}

// The list's own rules apply to the name, or the download wouldn't read back.
pub fn require_new_zone_name(name: Str, visitors: Listing) {
  row.require_zone_name(name)
  if zone_named(name, visitors.zones) is some(listed) {
    fail Unreadable { reason: "The list already has a {zone_label("zone", listed)}." }
  }
}

pub fn Job.overfull_zones(self, visitors: Listing) -> List<Text> {
  @zone_names(visitors).filter(zone => radio.load(@arrived_in(zone, visitors), @slot_count) is none)
}

pub fn Job.arrived_in(self, zone: Str, visitors: Listing) -> List<Listed> {
  claim result == with_locks(visitors.channels.filter(it => it.zone == zone), @locked_names)

  // A tick locks by name, in every zone.
  claim every listed in visitors.channels {
    if listed.zone == zone and @locked_names.has(name_key(listed.channel.name)) {
      any found in result {
        found.number == listed.number
          and found.channel.name == listed.channel.name
          and found.channel.is_locked
      }
    }
  }

  with_locks(channels_in(zone, visitors.channels), @locked_names)
}

// The incident zone as it's planned. There's none while a line is unreadable or a mark is lost,
// since an emergency channel's slot might then look free.
pub fn Job.finished_radio(self, visitors: Listing, host: Listing) -> Radio? {
  spec is_ready =
    visitors.is_usable() and host.is_usable() and @lost_marks(visitors, host).is_empty()
  spec all_fits = @zone_names(visitors).size <= @zone_limit(visitors)
    and every zone in @zone_names(visitors) { radio.fits(@arrived_in(zone, visitors), @slot_count) }
  claim result
    == if is_ready and all_fits and @incident_zone(visitors) is some(zone) {
      radio.reprogrammed(@arrived_in(zone, visitors), @slot_count, @plan.changes_for(zone))
    } else {
      none
    }

  // Whatever she has ticked is locked in the finished radio, or else is in another zone.
  claim if result is some(finished) {
    every key in @locked_names {
      (any content in finished.slots {
        content is some(channel) and channel.is_locked and name_key(channel.name) == key
      })
        or any listed in visitors.channels {
          @incident_zone(visitors) != listed.zone and name_key(listed.channel.name) == key
        }
    }
  }

  // Whatever she has switched off is still there to be left out of the traces.
  claim if result is not none {
    every repeater in @off_air {
      visitors.repeaters.has(repeater)
        or host.repeaters.has(repeater)
        or @plan.assumed.has(repeater)
    }
  }

  // What was planned for one zone is never done to another.
  claim if result is some(finished) and @incident_zone(visitors) is some(zone) {
    @plan.zone.name == ""
      or is_same_zone(zone, @plan.zone.name)
      or finished.slots == finished.arrived
  }

  if not visitors.is_usable() or not host.is_usable() { return none }
  if not @lost_marks(visitors, host).is_empty() { return none }
  if @has_too_many_zones(visitors) or not @overfull_zones(visitors).is_empty() { return none }

  zone = try @incident_zone(visitors)
  prove every key in @locked_names {
    any listed in visitors.channels { name_key(listed.channel.name) == key }
  }

  radio.reprogrammed(@arrived_in(zone, visitors), @slot_count, @plan.changes_for(zone))
}

// The whole radio as it's planned.
pub fn Job.finished_zones(self, visitors: Listing, host: Listing) -> List<Zone>? {
  claim (result is none) == (@finished_radio(visitors, host) is none)

  // Every listed zone is still in its place, and only the incident zone can be new.
  claim if result is some(all) {
    (every at, name in visitors.zones { at < all.size and all[at].name == name })
      and (any zone in all { @incident_zone(visitors) == zone.name })
      and every zone in all {
        visitors.zones.has(zone.name) or @incident_zone(visitors) == zone.name
      }
  }

  // Only the incident zone ever changes.
  claim if result is some(all) and @finished_radio(visitors, host) is some(finished) {
    every zone in all {
      if @incident_zone(visitors) == zone.name {
        zone.channels == finished.channels()
      } else {
        zone.channels
          == with_locks(visitors.channels.filter(it => it.zone == zone.name), @locked_names)
      }
    }
  }

  // No zone exceeds its slots, and no radio its zones.
  claim if result is some(all) {
    all.size <= @zone_limit(visitors)
      and every zone in all { radio.fits(zone.channels, @slot_count) }
  }

  (finished, incident) = (try @finished_radio(visitors, host), try @incident_zone(visitors))
  @zone_names(visitors).map(name => Zone {
    name,
    channels: if name == incident { finished.channels() } else { @arrived_in(name, visitors) },
  })
}
