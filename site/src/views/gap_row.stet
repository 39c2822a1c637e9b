// One host channel that isn't settled, and what can be done about it.
import ../planning
import ../rules/advice { Gap }
import ../rules/channel { Listed, differences }
import ../rules/radio { Radio }
import ./channel_row { NeededRow, NoSlotLeft }
import ./slot_menu { SlotMenu }

pub view GapRow(gap: Gap, radio: Radio) {
  host = gap.host.channel

  <NeededRow channel={host} subject={host.name} on.not_needed={planning.set_needed(host, false)}>
    if gap.direct_slot is some(slot) {
      <p>"Slot {slot} talks with it only within direct range, and not through the repeater."</p>
    }
    <Elsewhere host={gap.host}/>
    <Explanation gap={gap} radio={radio}/>
    view remedies() {
      if gap.slot_to_program() is some(slot) {
        <button class="small" on.click={planning.program(slot, host)}>
          if gap.remedy is :retune(_) { "Reprogram slot {slot}" } else { "Add in slot {slot}" }
        </button>
      }
      if planning.repeater_to_assume(gap) is some(repeater) {
        <button
          class="small"
          aria-label="Assume a repeater for {host.name}"
          on.click={planning.set_assumed(repeater, true)}
        >
          "Assume a repeater"
        </button>
      }
      if gap.remedy is not :unworkable(_) {
        <SlotMenu
          channel={host}
          title={host.name}
          radio={radio}
          is_only_way={gap.remedy is :no_room}
        />
      }
    }
  </NeededRow>
}

pub view Elsewhere(host: Listed) {
  if planning.slot_elsewhere(host) is some(slot) {
    <p class="elsewhere">"The crew has it {slot.whereabouts()}."</p>
  }
}

view Explanation(gap: Gap, radio: Radio) {
  match gap.remedy {
    :retune(slot) => if radio.slots[slot - 1] is some(lookalike) {
      <p>"It can replace {lookalike.name}, which doesn't talk with the host."</p>
      for it in differences(lookalike.tuning, gap.host.channel.tuning) key it.setting {
        <span class="figures difference">
          <span class="muted">"{it.setting} "</span>"{it.first} → {it.second}"
        </span>
      }
    }
    :add(_) => <p>"It can go in an empty slot."</p>
    :shares(slot) => <p>"The change that's suggested for slot {slot} settles this one too."</p>
    :no_room => <NoSlotLeft/>
    :unworkable(_) if planning.repeater_to_assume(gap) is not none => <p>
      "It sends on one frequency and listens on another, but no listed repeater joins the two. "
      "Ask the host whether there is one."
    </p>
    :unworkable(trace) => <p>
      "Copying it wouldn't help, since two radios with the host's own settings can't talk. {trace.explain()}"
    </p>
  }
}
