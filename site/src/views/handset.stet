// The visitors' radio, with a row for each slot.
import icons { Icon }
import ../desk
import ../planning
import ../rules/card { Entry }
import ../rules/radio { Radio }

pub view Handset(radio: Radio, on.edit: Int) {
  <section class="handset" aria-label="The visitors' radio">
    <div class="case dark">
      <header>
        <h2>{desk.current.name_of(:visitors)}</h2>
        if desk.zone_title is some(title) { <p>{title}</p> }
        <p class="usage">
          "{planning.channels.size} of {radio.slots.size} slots used, {planning.changes.size} changed"
        </p>
      </header>
      <ol tabindex="-1">
        for slot in 1..=radio.slots.size {
          entry: read Entry? = planning.entries.first_where(it => it.slot == slot)
          <li class={tone_of(entry)} class.changed={radio.is_changed(slot)}>
            if radio.can_program(slot) {
              <button
                class="plain slot"
                aria-label="Edit slot {slot}: {entry?.channel.name else "empty"}"
                on.click={on.edit(slot)}
              >
                <SlotFace slot={slot} entry={entry}/>
              </button>
            } else {
              <div class="slot"><SlotFace slot={slot} entry={entry}/></div>
            }
            if radio.is_changed(slot) {
              was = radio.arrived[slot - 1]?.name else "empty"
              <button
                class="ghost icon small"
                aria-label="Put slot {slot} back to {was}"
                data-tip="Put back to {was}"
                on.click={planning.put_back(slot)}
              >
                <Icon name={icons.rotate_ccw}/>
              </button>
            }
          </li>
        }
      </ol>
      <p class="hint">"Pick a slot to edit it by hand. Locked ones stay put."</p>
    </div>
  </section>
}

view SlotFace(slot: Int, entry: read Entry?) {
  <span class="knob">"{slot}"</span>
  if entry is some(it) {
    <span class="name">{it.channel.name}</span>
    if it.channel.is_locked { <Icon name={icons.lock} aria-label="locked"/> }
    if not it.warnings().is_empty() {
      <span class="caution" data-tip={it.warnings().join(" ")}>
        <Icon name={icons.triangle_alert}/>
      </span>
    }
    <span class="audience">{it.audience()}</span>
  } else {
    <span class="name vacant">"Empty"</span>
  }
}

fn tone_of(entry: read Entry?) -> Literal {
  it = entry else return "unpaired"
  if not it.partners.is_empty() { return "two-way" }
  if it.snags.any(pair => pair.is_one_way()) { "one-way" } else { "unpaired" }
}
