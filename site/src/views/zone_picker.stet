// Where the technician picks the incident zone, or starts a new one.
import unicode
import ../desk
import ../planning
import ../rules/channel { zone_label }
import ../rules/job
import ../rules/listing { Listing }
import ../rules/zones { Choice }

pub view ZonePicker() {
  live listing = desk.visitor_listing

  if @listing.zones.is_empty() { return }
  <section class="card row zone-picker screen-only" aria-label="Zones">
    <label>
      <strong>"Incident zone"</strong>
      <select
        value={desk.incident_zone else ""}
        on.change={planning.pick_zone(Choice { name: value, how: :listed })}
      >
        if desk.incident_zone is none { <option value="" disabled>"Pick a zone…"</option> }
        for name in desk.current.zone_names(@listing) {
          <option value={name}>
            {if @listing.zones.has(name) { name } else { "{name} (new)" }}
          </option>
        }
      </select>
    </label>
    if desk.current.has_room_for_a_zone(@listing) { <NewZone/> }
    <small class="muted">
      "Picking another zone drops any planned changes. Undo, under Settle, brings them back."
    </small>
  </section>
}

view NewZone() {
  var typed = ""
  live name: Text = unicode.trim(@typed)
  live refusal = if @name == "" { none } else { refusal_of(@name, desk.visitor_listing) }
  live can_start = @name != "" and @refusal is none

  fn start() {
    planning.pick_zone(Choice { name: @name, how: :new })
    @typed = ""
  }

  <form class="row" on.submit={if @can_start { start() }}>
    <input aria-label="New zone's name" placeholder="Or name a new zone" value={edit @typed}/>
    <button disabled={not @can_start}>"Start the zone"</button>
    <span class="danger" role="status">{@refusal else ""}</span>
  </form>
}

fn refusal_of(name: Str, visitors: Listing) -> Text? {
  job.require_new_zone_name(name, visitors) catch e { return e.reason }
  none
}

// Stands in for a step until there's an incident zone.
pub view NoZoneYet() {
  choice = desk.current.plan.zone

  <div class="card empty no-zone">
    <p>
      if choice.how == :listed {
        "{zone_label("Zone", choice.name)} is no longer in the visitors' list. "
      }
      "Pick the zone that the crew will work this fire from. Nothing is compared or planned until then."
    </p>
  </div>
}
