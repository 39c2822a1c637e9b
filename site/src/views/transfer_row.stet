// One of the crew's emergency channels that the incident zone lacks, and what can be done about it.
import ../planning
import ../rules/emergency { Transfer }
import ../rules/radio { Radio }
import ./gap_row { SlotMenu }

pub view TransferRow(transfer: Transfer, radio: Radio) {
  own = transfer.original.channel

  <li>
    <div>
      <h3>
        "{own.name} " <span class="badge danger">"Emergency"</span> " " <small>{own.purpose}</small>
      </h3>
      <p>"It's locked {transfer.original.whereabouts()}, and its copy will be locked too."</p>
      if transfer.slot is none {
        <p class="verdict no-link">"No slot is left for it. Give up a channel, or do without."</p>
      }
    </div>
    <div class="row" style.gap="0.25rem">
      if transfer.slot is some(slot) {
        <button class="small" on.click={planning.program(slot, own)}>"Add in slot {slot}"</button>
      }
      <SlotMenu
        channel={own}
        title="the crew's {own.name}"
        radio={radio}
        is_only_way={transfer.slot is none}
      />
      <button
        class="ghost small"
        aria-label="The crew's {own.name} is not needed"
        on.click={planning.set_own_needed(own, false)}
      >
        "Not needed"
      </button>
    </div>
  </li>
}
