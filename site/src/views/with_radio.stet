import ../desk
import ../planning
import ../rules/channel { zone_label }
import ../rules/job { Job }
import ../rules/listing { Listing }
import ../rules/radio { Radio }
import ../rules/zones
import ../steps { BackToLists }
import ./lost_marks { LostMarksNotice }
import ./zone_picker { NoZoneYet }

// Draws a step that needs the finished list, or says why there isn't one yet.
pub view WithRadio(ready: view(Radio)) {
  live misfits = misfits_of(desk.current, desk.visitor_listing)

  if planning.finished is some(finished) {
    if not planning.outdated.is_empty() { <Outdated/> }
    if not planning.strays.is_empty() { <Strays/> }
    ready(finished)
  } else if desk.problem_count > 0 {
    <BackToLists>
      "{desk.problem_count.with_noun("line", "lines")} couldn't be read. Nothing is planned until "
      "that's mended, so that no emergency channel can be overlooked."
    </BackToLists>
  } else if not desk.has_both_lists {
    <BackToLists>"Paste both agencies' channels first."</BackToLists>
  } else if not desk.lost_marks.is_empty() {
    <LostMarksNotice/>
  } else if not @misfits.is_empty() {
    <BackToLists>{@misfits.join(" ")}</BackToLists>
  } else {
    <NoZoneYet/>
  }
}

// A sentence for each thing that the radios can't hold, and what to do about it.
fn misfits_of(job: Job, visitors: Listing) -> List<Text> {
  var found: List<Text> = job.overfull_zones(visitors).map(zone => {
    highest = zones.channels_in(zone, visitors.channels).map(listed => listed.number).max() else 0
    subject: Text = if zone == "" { "list" } else { zone_label("zone", zone) }
    "The visitors' {subject} goes up to slot {highest}, but their radios have only {job.slot_count}."
  })

  if not found.is_empty() {
    found.push("Shorten the list, or correct the number of slots.")
  }

  if job.has_too_many_zones(visitors) {
    names = job.zone_names(visitors)
    found.push(
      "There are {names.size} zones ({names.join(", ")}), but the visitors' radios hold only "
        + "{job.zone_limit(visitors)}. Do without a zone, or correct the number of zones."
    )
  }

  found
}

view Outdated() {
  slots = planning.outdated.map(change => "slot {change.slot}").join(", ")

  <p class="alert warning outdated screen-only">
    <span>
      "The visitors' radio has been edited, so what you planned for {slots} is left out. "
      <button class="link" on.click={planning.forget_outdated()}>"Dismiss"</button>
    </span>
  </p>
}

view Strays() {
  <p class="alert warning strays screen-only">
    "Neither list has the settings that are planned for {planning.strays.join(", ")}. "
    "Put back any that came from the example or from an earlier list."
  </p>
}
