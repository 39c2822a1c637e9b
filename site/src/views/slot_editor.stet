// A form for setting one slot by hand, which says who it would reach before it's saved.
import unicode
import widgets/dialog
import ../desk
import ../planning
import ../rules/card
import ../rules/channel { Channel, Listed, Settings, settings_of }
import ../rules/radio { Radio }
import ../rules/row

type Draft = valid(Channel) | invalid(reason: Text)

fn draft_of(name: Str, settings: Settings, purpose: Str, copied: Channel?) -> Draft {
  tuning = row.read_tuning(settings) catch e { return :invalid(e.reason) }

  // The list's own rules apply here too, or the download wouldn't read back.
  if name.is_empty() { return :invalid("The channel needs a name.") }
  row.require_plain_note(purpose, "Use") catch e { return :invalid(e.reason) }

  // A copy of a host's emergency channel is locked, as it would be if it came from a suggestion.
  is_locked = copied is some(original) and original.is_locked and original.tuning == tuning
  :valid(Channel { name, tuning, purpose, is_locked })
}

pub view SlotEditor(radio: Radio, slot: Int, on.close) {
  live content = radio.slots[slot - 1]
  var name: Text = @content?.name else ""
  var purpose: Text = @content?.purpose else ""
  var settings = @content.map(it => settings_of(it.tuning)) else channel.blank_settings
  var copied: Channel? = none
  live draft = draft_of(unicode.trim(@name), @settings, unicode.trim(@purpose), @copied)
  live kept_for = planning.all_names_at_stake(radio, slot, none)
  live refused_for = if @draft is :valid(chosen) {
    planning.all_names_at_stake(radio, slot, chosen)
  } else {
    none
  }

  fn copy_from(id: Str) {
    host = desk.hosts.first_where(listed => listed.id() == id) else return
    @copied = host.channel
    (@name, @purpose, @settings) =
      (host.channel.name, host.channel.purpose, settings_of(host.channel.tuning))
  }

  fn save(chosen: Channel?) {
    planning.program(slot, chosen)
    on.close()
  }

  <dialog.AlertDialog aria-label="Slot {slot}" on.close={on.close()}>
    <form on.submit={if @draft is :valid(chosen) and @refused_for is none { save(chosen) }}>
      <h2>"Slot {slot}"</h2>
      if planning.host_names_at_stake(radio, slot, none) is some(names) {
        <p class="kept muted">
          "It's kept for the host's {names}, which is for emergencies. No other slot has as good a "
          "link there, so this one can't be emptied."
        </p>
      }
      if planning.crew_name_at_stake(radio, slot, none) is some(original) {
        <p class="kept muted">
          "It's kept for the crew's {original}, which is for emergencies. No other slot in this zone "
          "has its settings, so this one can't be emptied or retuned."
        </p>
      }
      <label>
        "Copy from the host"
        <select value="" on.change={copy_from(value)}>
          <option value="">"Choose a channel…"</option>
          for host in desk.hosts key host.id() {
            <option value={host.id()}>{host.channel.name}</option>
          }
        </select>
      </label>
      <div class="fields">
        <label>"Name" <input autofocus value={edit @name}/></label>
        <label>"Use" <input value={edit @purpose}/></label>
        <label>"RX (MHz)" <input inputmode="decimal" value={edit @settings.rx}/></label>
        <label>"RX tone" <input placeholder="none" value={edit @settings.rx_tone}/></label>
        <label>
          "TX (MHz)" <input inputmode="decimal" placeholder="none" value={edit @settings.tx}/>
        </label>
        <label>"TX tone" <input placeholder="none" value={edit @settings.tx_tone}/></label>
      </div>
      <Outlook slot={slot} draft={@draft} refused_for={@refused_for}/>
      <footer>
        if @content is not none {
          <button
            type="button"
            class="ghost danger"
            disabled={@kept_for is not none}
            on.click={save(none)}
          >
            "Empty the slot"
          </button>
        }
        <button type="button" on.click={on.close()}>"Cancel"</button>
        <button class="primary" disabled={@draft is :invalid(_) or @refused_for is not none}>
          "Save"
        </button>
      </footer>
    </form>
  </dialog.AlertDialog>
}

view Outlook(slot: Int, draft: Draft, refused_for: Text?) {
  <div class="outlook" role="status">
    <small class="muted">"Who it would reach"</small>
    match draft {
      :invalid(reason) => <p>{reason}</p>
      :valid(chosen) => for entry in card.entries(
        [Listed { number: slot, channel: chosen }],
        desk.hosts,
        desk.on_air,
      ) {
        <p class="verdict" class.two-way={not entry.partners.is_empty()}>{entry.audience()}</p>
        for at, warning in entry.warnings() key at { <p>{warning}</p> }
      }
    }
    if refused_for is some(names) {
      <p><strong>"These settings can't be saved, since the slot is kept for {names}."</strong></p>
    }
  </div>
}
