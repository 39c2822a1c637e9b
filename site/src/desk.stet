// The page's state: the saved job, what follows from it, and the ways to change it.
import storage
import extra/undo
import ./rules/air { Repeater }
import ./rules/assumption
import ./rules/channel { zone_label }
import ./rules/host_list
import ./rules/job { Job, LostMark, Plan, Side, SlotCount, ZoneCount }
import ./rules/listing { Listing }
import ./rules/pairing
import ./rules/visitor_list
import ./rules/zones

pub var history = undo.History<Plan>.new()

// Undo would erase another tab's work, so a change from there ends the history here.
live saved = storage.slot("fire-radio-job", job.sample, on.outside_change: @history.clear())

pub live current = @saved.value
pub live is_damaged = @saved.is_unreadable

// Each list is read again only when its own text changes.
live visitor_text = @current.visitors.list
live host_text = @current.host.list
live locked_names = @current.locked_names
pub live visitor_listing = visitor_list.read(@visitor_text)
pub live host_listing = host_list.read(@host_text)

pub live incident_zone = @current.incident_zone(@visitor_listing)

pub live zone_title: Text? = if @incident_zone is some(zone) and zone != "" {
  zone_label("Zone", zone)
} else {
  none
}

pub live visitors_in_all_zones = job.with_locks(@visitor_listing.channels, @locked_names)

pub live visitors =
  @incident_zone.map(zone => zones.channels_in(zone, @visitors_in_all_zones)) else []

pub live elsewhere = @visitors_in_all_zones.filter(listed => @incident_zone != listed.zone)
pub live hosts = @host_listing.channels

pub live has_both_lists = not @visitor_listing.is_empty() and not @hosts.is_empty()
pub live problem_count = @visitor_listing.problems.size + @host_listing.problems.size

// A mark's line may only be unreadable for now.
pub live lost_marks: List<LostMark> = if @has_both_lists and @problem_count == 0 {
  @current.lost_marks(@visitor_listing, @host_listing)
} else {
  []
}

pub live listed_repeaters = @host_listing.repeaters + @visitor_listing.repeaters
pub live assumed = assumption.that_count(@current.plan.assumed, @hosts, @listed_repeaters)

// A repeater that's in both lists is one repeater.
pub live repeaters = Set.of(@listed_repeaters + @assumed).keys()
live off_air = @current.off_air
pub live on_air = @repeaters.filter(repeater => not @off_air.has(repeater))

pub live pairs_on_arrival = pairing.compare(@visitors, @hosts, @on_air)

pub fn listing_of(side: Side) -> Listing {
  if side == :host { @host_listing } else { @visitor_listing }
}

pub fn start_over(fresh: Job) {
  @saved.set(fresh)
  @history.clear()
}

pub fn set_incident(name: Str) { @saved.change(it => it.incident = name) }

pub fn set_name(side: Side, name: Str) { @saved.change(it => it.agency(side).name = name) }

pub fn set_list(side: Side, text: Str) {
  (visitors_now, host_now) = (copy @visitor_listing, copy @host_listing)
  @saved.change(it => it.set_list(side, text, visitors_now, host_now))
}

pub fn set_slot_count(count: SlotCount) { @saved.change(it => it.slot_count = count) }

pub fn set_zone_count(count: ZoneCount?) { @saved.change(it => it.zone_count = count) }

pub fn set_locked(name: Str, is_locked: Bool) {
  @saved.change(it => it.set_locked(name, is_locked))
}

pub fn set_on_air(repeater: Repeater, is_on: Bool) {
  @saved.change(it => it.set_on_air(repeater, is_on))
}

pub fn forget_lost_marks() {
  lost = copy @lost_marks
  @saved.change(it => it.forget(lost))
}

pub fn decide(plan: Plan) {
  if plan == @current.plan { return }
  @history.record(@current.plan)
  @saved.change(it => it.plan = plan)
}

pub fn undo_decision() {
  var plan = @current.plan
  if @history.undo(edit plan) { @saved.change(it => it.plan = plan) }
}

pub fn redo_decision() {
  var plan = @current.plan
  if @history.redo(edit plan) { @saved.change(it => it.plan = plan) }
}
