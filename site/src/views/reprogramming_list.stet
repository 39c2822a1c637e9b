// The sheet that the technician works from, with what to enter and then what to check.
import extra/data_table { Column, column }
import ../desk
import ../planning
import ../rules/radio { Radio }
import ../rules/work_order { Line }
import ./tables

const slot_column = column("slot", "Slot", sortable: false)

const channel_columns: List<Column> =
  [column("name", "Name", sortable: false, cell_class: "channel")] + tables.settings_columns

const change_columns: List<Column> = [
  slot_column,
  column("task", "To do", sortable: false, cell_class: "tick"),
]
  + channel_columns
  + [column("note", "Was", sortable: false, cell_class: "wrap")]

const finished_columns: List<Column> =
  [slot_column] + channel_columns + [column("note", "Note", sortable: false)]

pub view ReprogrammingList(radio: Radio) {
  <article class="sheet light" aria-label="Reprogramming list">
    <header>
      <h2>"Reprogramming list"</h2>
      if desk.zone_title is some(title) { <p class="zone">{title}</p> }
      <p>{desk.current.heading()}</p>
      if desk.current.has_example_list() {
        <p><strong>"Made-up example. Don't program a radio from it."</strong></p>
      }
    </header>
    <h3>"Change {planning.changes.size.with_noun("slot", "slots")} in each radio"</h3>
    if not planning.changes.is_empty() {
      <div class="changes">
        <Lines
          label="Changes"
          lines={work_order.change_lines(planning.changes)}
          columns={change_columns}
        />
      </div>
    }
    <h3>
      "Then check the finished list, which uses {planning.channels.size} of {radio.slots.size} slots"
    </h3>
    <div class="finished">
      <Lines
        label="Finished list"
        lines={work_order.finished_lines(radio)}
        columns={finished_columns}
      />
    </div>
    <Notes/>
  </article>
}

view Lines(label: Str, lines: List<Line>, columns: [Column]) {
  live table = data_table.table(lines, line => "{line.slot}", columns, tables.whole(lines.size))

  <data_table.Table table={@table} label={label} cards={false} class="dense"/>
}

view Notes() {
  <ul class="notes">
    <Note label="In neither list, so check before programming" names={planning.strays}/>
    for note in [planning.missing.emergency_note(), planning.direct_note] + planning.missing_notes {
      <Note label={note.label} names={note.names}/>
    }
    <Note label="Assumed, so confirm with the host" names={desk.assumed.map(it => it.name)}/>
    <Note
      label="Taken to be off the air"
      names={desk.repeaters.filter(it => not desk.on_air.has(it)).map(it => it.name)}
    />
    <li>
      "Only frequencies and tones were compared. Check bandwidth and power, and do a radio check."
    </li>
  </ul>
}

view Note(label: Str, names: [Text]) {
  if not names.is_empty() { <li><strong>"{label}: "</strong>{names.join(", ")}</li> }
}
