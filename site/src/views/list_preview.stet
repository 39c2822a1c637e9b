// Shows a list as the page understood it, so that a swapped column is noticed before it matters.
import fields
import extra/data_table { Column, column }
import ../desk
import ../rules/channel { Listed, Settings, settings_of }
import ../rules/job { Side }
import ./tables

data Line {
  id: Text,
  zone: Text,
  number: Int,
  name: Text,
  settings: Settings,
  is_locked: Bool,
  is_locked_in_list: Bool,
}

Line is fields.Fields

const zone_column = column("zone", "Zone", sortable: false)

const columns: List<Column> = [
  column("number", "#", sortable: false),
  column("name", "Name", sortable: false),
]
  + tables.settings_columns
  + [column("is_locked", "Locked", sortable: false)]

pub view ListPreview(side: Side) {
  live listing = desk.listing_of(side)
  live lines =
    lines_of(@listing.channels, if side == :host { desk.hosts } else { desk.visitors_in_all_zones })
  live has_zones = @lines.any(line => line.zone != "")
  live shown: List<Column> = if @has_zones { [zone_column] + columns } else { columns }
  live table = data_table.table(@lines, line => line.id, @shown, tables.whole(@lines.size))

  <p class="count">
    "Read as {@lines.size.with_noun("channel", "channels")} and "
    "{@listing.repeaters.size.with_noun("repeater", "repeaters")}"
    if not @listing.zones.is_empty() { ", in {@listing.zones.size.with_noun("zone", "zones")}" }
  </p>
  if not @lines.is_empty() {
    <data_table.Table
      table={@table}
      label="{side.title}'s channels"
      cards={false}
      class="dense preview"
    >
      view cell(line, field) {
        if field != "is_locked" {
          "{@table.cell_text(line, field)}"
        } else if side == :visitors and not line.is_locked_in_list {
          <input
            type="checkbox"
            aria-label="Lock {line.name}"
            checked={line.is_locked}
            on.change={desk.set_locked(line.name, checked)}
          />
        } else if line.is_locked {
          <span class="badge danger">"Locked"</span>
        }
      }
    </data_table.Table>
  }
}

fn lines_of(as_pasted: [Listed], with_locks: [Listed]) -> List<Line> {
  List.filled_by(as_pasted.size, at => {
    channel = with_locks[at].channel
    Line {
      id: with_locks[at].id(),
      zone: with_locks[at].zone,
      number: with_locks[at].number,
      name: channel.name,
      settings: settings_of(channel.tuning),
      is_locked: channel.is_locked,
      is_locked_in_list: as_pasted[at].channel.is_locked,
    }
  })
}
