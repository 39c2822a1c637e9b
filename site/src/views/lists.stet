// The first step, where the two lists are pasted and checked.
import icons { Icon }
import uploads
import extra/code_view { CodeField, Mark }
import widgets/dialog
import widgets/toasts
import ../desk
import ../rules/job { Side }
import ../rules/listing { Listing }
import ../steps { NextStep }
import ./list_preview { ListPreview }

const placeholder = "Name, RX, RX tone, TX, TX tone, Kind, Use\nTAC 1, 168.0500, , 168.0500, 110.9"

pub view Lists() {
  <div class="job-fields">
    <label>
      "Incident"
      <input value={desk.current.incident} on.input={desk.set_incident(value)}/>
    </label>
    <div>
      <label>
        "Slots in the visitors' radios"
        <input
          inputmode="numeric"
          aria-describedby="slots-hint"
          value={desk.current.slot_count}
          on.change={desk.set_slot_count(value)}
        />
      </label>
      <small id="slots-hint" class="muted">"In each zone"</small>
    </div>
    <div>
      <label>
        "Zones in the visitors' radios"
        <input
          inputmode="numeric"
          aria-describedby="zones-hint"
          value={desk.current.zone_count}
          on.change={desk.set_zone_count(value)}
        />
      </label>
      <small id="zones-hint" class="muted">"Blank means just those listed"</small>
    </div>
    <FormatHelp/>
  </div>
  <div class="sides">
    for side in Side.all { <ListCard side={side}/> }
  </div>
  <NextStep to={:compare}>"Compare the lists"</NextStep>
}

view ListCard(side: Side) {
  live agency = desk.current.agency(side)
  live listing = desk.listing_of(side)

  <section class="card stack side-{side.name}" aria-label={side.title}>
    <div class="row name-row">
      <label>
        <strong>{side.title}</strong>
        <input placeholder="Name" value={@agency.name} on.input={desk.set_name(side, value)}/>
      </label>
      <uploads.FileButton
        aria-label="Open a CSV file for the {side.title.lower_ascii()}"
        accept=".csv,.tsv,.txt"
        multiple={false}
        on.files={for file in value { open_file(side, file) }}
      >
        <Icon name={icons.folder_open}/>"Open a CSV"
      </uploads.FileButton>
    </div>
    <ListField side={side} saved={@agency.list} listing={@listing}/>
    <Problems listing={@listing}/>
    <ListPreview side={side}/>
  </section>
}

// The field needs a var of its own, which is kept the same as the saved text in both directions.
view ListField(side: Side, saved: Str, listing: Listing) {
  var text: Text = saved
  live marks = marks_for(saved, listing)

  task follow_saved {
    restart on saved
    @text = saved
  }

  task save_typed {
    restart on @text
    if @text != saved { desk.set_list(side, @text) }
  }

  <CodeField
    aria-label="{side.title}'s list"
    placeholder={placeholder}
    marks={@marks}
    value={edit @text}
  />
}

fn marks_for(text: Str, listing: Listing) -> List<Mark> {
  lines = text.lines()
  listing.problems.map(problem => {
    Mark { line: problem.line, start: 0, end: lines.get(problem.line - 1)?.size else 0 }
  })
}

view Problems(listing: Listing) {
  most_shown = 6

  if not listing.problems.is_empty() {
    <ul class="alert danger problems" aria-live="polite">
      for at, problem in listing.problems key at {
        if at < most_shown {
          <li><strong>"Line {problem.line}: "</strong>{problem.reason}</li>
        }
      }
      if listing.problems.size > most_shown {
        <li>"…and {listing.problems.size - most_shown} more."</li>
      }
    </ul>
  }
  if not listing.ignored_headings.is_empty() {
    <p class="muted">"Columns that aren't used: {listing.ignored_headings.join(", ")}"</p>
  }
}

action open_file(side: Side, file: File) {
  queue if running

  text = await Files.read_text(file) else {
    toasts.show("That file isn't text. Save it as CSV (UTF-8), or paste its cells.", kind: :error)
    return
  }

  is_empty = desk.current.agency(side).list.is_blank()
  if is_empty or await dialog.confirm("Replace the list with this file?", accept: "Replace") {
    desk.set_list(side, text)
  }
}

view FormatHelp() {
  <details>
    <summary>"How to write a list"</summary>
    <ul>
      <li>
        "Paste cells from a spreadsheet or form ICS 205, or type one channel to a line: "
        <code>"Name, RX, RX tone, TX, TX tone, Kind, Use"</code>
        ". With a row of headings, the columns can be in any order, and a Slot column can leave gaps. "
        "A blank row doesn't leave one. "
        "To have a column passed over, call it " <code>"Unused"</code> "."
      </li>
      <li>
        "If a radio has several zones, add a column called "
        <code>"Zone"</code> ", "
        <code>"Group"</code>
        " or "
        <code>"Bank"</code>
        ". Each zone has its own slot numbers, and a blank cell continues the zone above."
      </li>
      <li>
        "Frequencies are in MHz. Tones look like " <code>"110.9"</code> " or " <code>"D023"</code>
        ". A blank RX tone hears everything, and a blank TX only listens."
      </li>
      <li>
        "Under Kind, write " <code>"locked"</code> " for an emergency channel. Write "
        <code>"repeater"</code> " for a repeater itself, whose RX is its input and TX its output."
      </li>
    </ul>
  </details>
}
