// One of the crew's emergency channels that the incident zone lacks, and what can be done about it.
import ../planning
import ../rules/emergency { Transfer }
import ../rules/radio { Radio }
import ./channel_row { NeededRow, NoSlotLeft }
import ./slot_menu { SlotMenu }

pub view TransferRow(transfer: Transfer, radio: Radio) {
  own = transfer.original.channel

  <NeededRow
    channel={own}
    subject="The crew's {own.name}"
    on.not_needed={planning.set_own_needed(own, false)}
  >
    <p>"It's locked {transfer.original.whereabouts()}, and its copy will be locked too."</p>
    if transfer.slot is none { <NoSlotLeft/> }
    view remedies() {
      if transfer.slot is some(slot) {
        <button class="small" on.click={planning.program(slot, own)}>"Add in slot {slot}"</button>
      }
      <SlotMenu
        channel={own}
        title="the crew's {own.name}"
        radio={radio}
        is_only_way={transfer.slot is none}
      />
    }
  </NeededRow>
}
