// One host channel that isn't settled, and what can be done about it.
import icons { Icon }
import widgets/menus
import ../planning
import ../rules/advice { Gap }
import ../rules/channel { Channel, Listed, differences }
import ../rules/radio { Radio }

pub view GapRow(gap: Gap, radio: Radio) {
  host = gap.host.channel

  <li>
    <div>
      <h3>
        "{host.name} "
        if host.is_locked { <span class="badge danger">"Emergency"</span> " " }
        <small>{host.purpose}</small>
      </h3>
      if gap.direct_slot is some(slot) {
        <p>"Slot {slot} talks with it only within direct range, and not through the repeater."</p>
      }
      <Elsewhere host={gap.host}/>
      <Explanation gap={gap} radio={radio}/>
    </div>
    <div class="row" style.gap="0.25rem">
      if gap.slot_to_program() is some(slot) {
        <button class="small" on.click={planning.program(slot, host)}>
          if gap.remedy is :retune(_) { "Reprogram slot {slot}" } else { "Add in slot {slot}" }
        </button>
      }
      if planning.repeater_to_assume(gap) is some(repeater) {
        <button
          class="small"
          aria-label="Assume a repeater for {host.name}"
          on.click={planning.set_assumed(repeater, true)}
        >
          "Assume a repeater"
        </button>
      }
      if gap.remedy is not :unworkable(_) {
        <SlotMenu
          channel={host}
          title={host.name}
          radio={radio}
          is_only_way={gap.remedy is :no_room}
        />
      }
      <button
        class="ghost small"
        aria-label="{host.name} is not needed"
        on.click={planning.set_needed(host, false)}
      >
        "Not needed"
      </button>
    </div>
  </li>
}

pub view Elsewhere(host: Listed) {
  if planning.slot_elsewhere(host) is some(slot) {
    <p class="elsewhere">"The crew has it {slot.whereabouts()}."</p>
  }
}

view Explanation(gap: Gap, radio: Radio) {
  match gap.remedy {
    :retune(slot) => if radio.slots[slot - 1] is some(lookalike) {
      <p>"It can replace {lookalike.name}, which doesn't talk with the host."</p>
      for it in differences(lookalike.tuning, gap.host.channel.tuning) key it.setting {
        <span class="figures difference">
          <span class="muted">"{it.setting} "</span>"{it.first} → {it.second}"
        </span>
      }
    }
    :add(_) => <p>"It can go in an empty slot."</p>
    :shares(slot) => <p>"The change that's suggested for slot {slot} settles this one too."</p>
    :no_room => <p class="verdict no-link">
      "No slot is left for it. Give up a channel, or do without."
    </p>
    :unworkable(_) if planning.repeater_to_assume(gap) is not none => <p>
      "It sends on one frequency and listens on another, but no listed repeater joins the two. "
      "Ask the host whether there is one."
    </p>
    :unworkable(trace) => <p>
      "Copying it wouldn't help, since two radios with the host's own settings can't talk. {trace.explain()}"
    </p>
  }
}

// Every slot that isn't locked, with what would be lost by using it, or why it can't be used.
pub view SlotMenu(channel: Channel, title: Str, radio: Radio, is_only_way: Bool) {
  <menus.Menu aria-label="Choose a slot for {title}" class="small" class.ghost={not is_only_way}>
    view label() {
      if is_only_way { "Give up a channel" } else { "Other slot" }
      <Icon name={icons.chevron_down}/>
    }
    for slot in 1..=radio.slots.size {
      if not radio.can_program(slot) { continue }
      kept_for = planning.all_names_at_stake(radio, slot, channel)
      <menus.MenuItem disabled={kept_for is not none} on.click={planning.program(slot, channel)}>
        if planning.entries.first_where(entry => entry.slot == slot) is some(entry) {
          <span>"{slot} · {entry.channel.name}"</span>
          if kept_for is some(names) {
            <small class="loss kept">"Kept for {names}"</small>
          } else {
            <small class="loss" class.two-way={not entry.partners.is_empty()}>
              {entry.audience()}
            </small>
          }
        } else {
          <span>"{slot} · Empty"</span>
        }
      </menus.MenuItem>
    }
  </menus.Menu>
}
