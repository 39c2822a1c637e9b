import icons { Icon }
import widgets/menus
import ../planning
import ../rules/channel { Channel }
import ../rules/radio { Radio }

// Every slot that isn't locked, with what would be lost by using it, or why it can't be used.
pub view SlotMenu(channel: Channel, title: Str, radio: Radio, is_only_way: Bool) {
  <menus.Menu aria-label="Choose a slot for {title}" class="small" class.ghost={not is_only_way}>
    view label() {
      if is_only_way { "Give up a channel" } else { "Other slot" }
      <Icon name={icons.chevron_down}/>
    }
    for slot in 1..=radio.slots.size {
      if not radio.can_program(slot) { continue }
      kept_for = planning.all_names_at_stake(radio, slot, channel)
      <menus.MenuItem disabled={kept_for is not none} on.click={planning.program(slot, channel)}>
        if planning.entries.first_where(entry => entry.slot == slot) is some(entry) {
          <span>"{slot} · {entry.channel.name}"</span>
          if kept_for is some(names) {
            <small class="loss kept">"Kept for {names}"</small>
          } else {
            <small class="loss" class.two-way={not entry.partners.is_empty()}>
              {entry.audience()}
            </small>
          }
        } else {
          <span>"{slot} · Empty"</span>
        }
      </menus.MenuItem>
    }
  </menus.Menu>
}
