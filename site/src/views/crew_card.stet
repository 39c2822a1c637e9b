// The pocket card, which has to be clear in smoke and in black and white.
import ../desk
import ../planning
import ../rules/card { Entry }

pub view CrewCard() {
  live emergency = planning.entries
      .filter(entry => entry.is_emergency(desk.elsewhere))
      .map(entry => entry.emergency_label())
    + planning.missing.emergency_note().names
  live missing = planning.missing_names
  live direct = planning.direct_note

  <article class="crew-card light" aria-label="Crew card">
    <header>
      <h2>"Crew radio card"</h2>
      if desk.zone_title is some(title) { <p class="zone">{title}</p> }
      <p>{desk.current.heading()}</p>
      if desk.current.has_example_list() { <p>"Made-up example"</p> }
    </header>
    <ol>
      for entry in planning.entries { <CardLine entry={entry}/> }
    </ol>
    <footer>
      if not @emergency.is_empty() {
        <p class="emergencies">
          <strong>"Emergency: "</strong>
          {@emergency.join(" · ")}
        </p>
      }
      if not @missing.is_empty() {
        <p class="missing">
          <strong>"You can't talk on the host's: "</strong>
          {@missing.join(", ")}
        </p>
      }
      if not @direct.names.is_empty() {
        <p class="direct-only"><strong>"{@direct.label}: "</strong>{@direct.names.join(", ")}</p>
      }
      if not desk.assumed.is_empty() {
        <p class="unconfirmed">
          <strong>"Not confirmed: "</strong>{desk.assumed.map(it => it.name).join(", ")}
        </p>
      }
    </footer>
  </article>
}

view CardLine(entry: Entry) {
  <li class.emergency={entry.is_emergency(desk.elsewhere)}>
    <span class="slot">"{entry.slot}"</span>
    <span>
      <strong class="name">{entry.channel.name}</strong>
      <small class="purpose">{entry.purpose()}</small>
    </span>
    <span class="audience" class.linked={not entry.partners.is_empty()}>{entry.audience()}</span>
    for at, warning in entry.warnings() key at { <span class="caution">{warning}</span> }
  </li>
}
