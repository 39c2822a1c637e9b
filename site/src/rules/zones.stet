// The zones of the visitors' radio, and which of them the crew will work this incident from. A list
// that names no zone has just one, whose name is empty.
import json { Json }
import ./channel { Listed, is_same_zone, zone_named }

pub data Zone { name: Text, channels: List<Listed> }

pub fn channels_in(zone: Str, channels: [Listed]) -> List<Listed> {
  channels.filter(listed => listed.zone == zone)
}

// A lone zone is picked automatically. The technician picks a listed one, or names a new one.
pub type Picking = automatic | listed | new
pub Picking is Json

// The zone that a plan's changes are for.
pub data Choice is Json { name: Text = "", how: Picking = :automatic }

// The incident zone, or none if the technician has to pick it.
pub fn Choice.zone_among(self, listed: [Text]) -> Text? {
  // No other zone is ever used in place of the one that she picked, or picked for her from several.
  claim if result is some(zone) and not listed.is_empty() {
    if @how == :automatic { listed == [zone] } else { is_same_zone(zone, @name) }
  }

  claim if result is some(zone) and not listed.is_empty() { listed.has(zone) or @how == :new }

  if listed.is_empty() { return "" }

  match @how {
    :automatic => if listed.size == 1 { listed[0] } else { none }
    :listed => zone_named(@name, listed)
    :new => zone_named(@name, listed) else @name
  }
}
