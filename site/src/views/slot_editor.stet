// A form for setting one slot by hand, which says who it would reach before it's saved.
import unicode
import widgets/dialog
import ../desk
import ../planning
import ../rules/card
import ../rules/channel { Channel, Listed, Settings, settings_of }
import ../rules/row

type Draft = valid(Channel) | invalid(reason: Text)

fn draft_of(name: Str, settings: Settings, purpose: Str, copied: Channel?) -> Draft {
  tuning = row.read_tuning(settings) catch e { return :invalid(e.reason) }

  // The list's own rules apply here too, or the download wouldn't read back.
  if name.is_empty() { return :invalid("The channel needs a name.") }
  row.require_plain_note(purpose, "Use") catch e { return :invalid(e.reason) }

  // A copy of a host's emergency channel is locked, as it would be if it came from a suggestion.
  is_locked = copied is some(original) and original.is_locked and original.tuning == tuning
  :valid(Channel { name, tuning, purpose, is_locked })
}

pub view SlotEditor(slot: Int, content: Channel?, on.close) {
  var name: Text = content?.name else ""
  var purpose: Text = content?.purpose else ""
  var settings = content.map(it => settings_of(it.tuning)) else channel.blank_settings
  var copied: Channel? = none
  live draft = draft_of(unicode.trim(@name), @settings, unicode.trim(@purpose), @copied)

  fn copy_from(number: Int?) {
    host = desk.hosts.first_where(listed => listed.number == number) else return
    @copied = host.channel
    (@name, @purpose, @settings) =
      (host.channel.name, host.channel.purpose, settings_of(host.channel.tuning))
  }

  fn save(chosen: Channel?) {
    planning.program(slot, chosen)
    on.close()
  }

  <dialog.AlertDialog aria-label="Slot {slot}" on.close={on.close()}>
    <form on.submit={if @draft is :valid(chosen) { save(chosen) }}>
      <h2>"Slot {slot}"</h2>
      <label>
        "Copy from the host"
        <select value="" on.change={copy_from(value.to_int())}>
          <option value="">"Choose a channel…"</option>
          for host in desk.hosts key host.number {
            <option value="{host.number}">{host.channel.name}</option>
          }
        </select>
      </label>
      <div class="fields">
        <label>"Name" <input autofocus value={edit @name}/></label>
        <label>"Use" <input value={edit @purpose}/></label>
        <label>"RX (MHz)" <input inputmode="decimal" value={edit @settings.rx}/></label>
        <label>"RX tone" <input placeholder="none" value={edit @settings.rx_tone}/></label>
        <label>
          "TX (MHz)" <input inputmode="decimal" placeholder="none" value={edit @settings.tx}/>
        </label>
        <label>"TX tone" <input placeholder="none" value={edit @settings.tx_tone}/></label>
      </div>
      <Outlook slot={slot} draft={@draft}/>
      <footer>
        if content is not none {
          <button type="button" class="ghost danger" on.click={save(none)}>"Empty the slot"</button>
        }
        <button type="button" on.click={on.close()}>"Cancel"</button>
        <button class="primary" disabled={@draft is :invalid(_)}>"Save"</button>
      </footer>
    </form>
  </dialog.AlertDialog>
}

view Outlook(slot: Int, draft: Draft) {
  <div class="outlook" role="status">
    <small class="muted">"Who it would reach"</small>
    match draft {
      :invalid(reason) => <p>{reason}</p>
      :valid(chosen) => for entry in card.entries(
        [Listed { number: slot, channel: chosen }],
        desk.hosts,
        desk.on_air,
      ) {
        <p class="verdict" class.two-way={not entry.partners.is_empty()}>{entry.audience()}</p>
        for at, warning in entry.warnings() key at { <p>{warning}</p> }
      }
    }
  </div>
}
