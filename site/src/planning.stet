// The radio as it will be after reprogramming, and the decisions that change it.
import ./desk
import ./rules/advice { Gap }
import ./rules/air { Repeater }
import ./rules/assumption
import ./rules/card
import ./rules/channel { Channel, Listed }
import ./rules/emergency
import ./rules/job { Plan }
import ./rules/lifeline
import ./rules/numbering
import ./rules/pairing
import ./rules/radio { Radio }
import ./rules/scene { Scene }
import ./rules/shortfall { Shortfall }
import ./rules/strays { strays_in }
import ./rules/zones { Choice }

live plan = desk.current.plan

pub live finished = desk.current.finished_radio(desk.visitor_listing, desk.host_listing)
pub live channels = @finished?.channels() else []
pub live changes = @finished?.changes() else []
pub live pairs = pairing.compare(@channels, desk.hosts, desk.on_air)
pub live entries = card.entries(@channels, desk.hosts, desk.on_air)

// The saved changes that no longer apply, because the list was edited after they were planned.
pub live outdated = @plan.changes.filter(change => not @changes.has(change))

live scene = Scene {
  hosts: desk.hosts,
  on_air: desk.on_air,
  known: desk.repeaters,
  elsewhere: desk.elsewhere,
  zones: desk.visitor_listing.zones,
}

pub live missing = if @finished is some(it) {
  shortfall.of(it, @plan.not_needed, @plan.own_not_needed, @scene)
} else {
  Shortfall {}
}

pub live missing_names = @missing.names(@scene)
pub live missing_notes = @missing.notes(@scene)
pub live direct_note = @missing.direct_note(@scene)

pub fn slot_elsewhere(host: Listed) -> Listed? { shortfall.slot_elsewhere(host, @scene) }

// Each is a slot and a name, as in "15 MEDICAL".
pub live strays: List<Text> = if @finished is some(it) {
  strays_in(it, @scene).map(listed => "{listed.number} {listed.channel.name}")
} else {
  []
}

pub live gaps = @missing.gaps
pub live set_aside = @missing.set_aside
pub live transfers = @missing.transfers

pub live own_set_aside =
  @missing.left_behind.filter(it => @plan.own_not_needed.has(it.channel.tuning))

pub live misnomers = advice.misnomers(@pairs, @gaps, @scene)
pub live suggestions = advice.suggestions(@gaps, @misnomers, ahead: @transfers)

live renumbered = @finished.map(it => numbering.matched(it, desk.hosts, desk.on_air))
pub live can_match_numbers = @renumbered != @finished

pub fn match_numbers() { keep(@renumbered else return) }

pub fn pick_zone(zone: Choice) {
  if desk.incident_zone != zone.name { desk.decide(@plan.picking(zone)) }
}

pub fn accept_suggestions() {
  var next = copy @finished else return
  advice.accept_all(edit next, @suggestions, @scene)
  keep(next)
}

pub fn set_needed(host: Channel, is_needed: Bool) {
  var not_needed = @plan.not_needed.filter(other => other != host)
  if not is_needed { not_needed.push(host) }
  desk.decide(Plan { ..@plan, not_needed })
}

pub fn set_own_needed(own: Channel, is_needed: Bool) {
  var own_not_needed = @plan.own_not_needed.filter(other => other != own.tuning)
  if not is_needed { own_not_needed.push(own.tuning) }
  desk.decide(Plan { ..@plan, own_not_needed })
}

pub fn repeater_to_assume(gap: Gap) -> Repeater? {
  :unworkable(trace) = gap.remedy else return none
  assumption.to_offer(gap.host, trace, desk.listed_repeaters)
}

pub fn set_assumed(repeater: Repeater, is_assumed: Bool) {
  var assumed = @plan.assumed.filter(other => other != repeater)
  if is_assumed { assumed.push(repeater) }
  desk.decide(Plan { ..@plan, assumed })
}

pub fn program(slot: Int, content: Channel?) {
  var next = copy @finished else return
  if lifeline.program(edit next, slot, content, @scene) { keep(next) }
}

// The host's and the crew's emergency channels for which this change would be refused, if any.
pub fn all_names_at_stake(radio: Radio, slot: Int, content: Channel?) -> Text? {
  match (host_names_at_stake(radio, slot, content), crew_name_at_stake(radio, slot, content)) {
    (some(theirs), some(ours)) if theirs != ours => "{theirs}, {ours}"
    (theirs, ours) => theirs else ours
  }
}

pub fn crew_name_at_stake(radio: Radio, slot: Int, content: Channel?) -> Text? {
  emergency.crew_channel_at_stake(radio, slot, content, desk.elsewhere)?.channel.name
}

pub fn host_names_at_stake(radio: Radio, slot: Int, content: Channel?) -> Text? {
  hosts = lifeline.host_channels_at_stake(radio, slot, content, @scene)
  if hosts.is_empty() { none } else { hosts.map(host => host.channel.name).join(", ") }
}

pub fn put_back(slot: Int) {
  var next = copy @finished else return
  next.put_back(slot)
  keep(next)
}

pub fn forget_outdated() { keep(@finished else return) }

fn keep(next: Radio) {
  zone = desk.incident_zone else panic("a radio is planned only once its zone is picked")
  desk.decide(@plan.with_changes(zone, next.changes()))
}
