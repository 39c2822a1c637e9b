// The second step, which shows who can hear whom.
import ../desk
import ../planning
import ../rules/pairing { Tally }
import ../steps { BackToLists, NextStep }
import ./board { Board }
import ./findings { Findings }
import ./focus { Focus }
import ./lost_marks { LostMarksNotice }
import ./repeaters { Repeaters }
import ./trace { TracePanel }
import ./zone_picker { NoZoneYet }

pub view Compare() {
  var chosen: Focus? = none
  var wants_plan = true
  live shows_plan = @wants_plan and not planning.changes.is_empty()
  live visitors = if @shows_plan { planning.channels } else { desk.visitors }
  live pairs = if @shows_plan { planning.pairs } else { desk.pairs_on_arrival }
  live focused = focus.chosen_or_default(@chosen, @visitors, desk.hosts, @pairs)

  fn show_trace(wanted: Focus) {
    @chosen = wanted
    Window.scroll_into_view("trace")
  }

  if not desk.has_both_lists {
    <BackToLists>
      "Paste both agencies' channels, and this will show who can hear whom."
    </BackToLists>
    return
  }

  if desk.problem_count > 0 {
    <p class="alert danger">
      "This leaves out {desk.problem_count.with_noun("line", "lines")} that couldn't be read. "
      <button class="link" on.click={steps.go_to(:lists)}>"Mend the lists"</button>
    </p>
  }
  if not desk.lost_marks.is_empty() { <LostMarksNotice/> }
  if desk.incident_zone is none {
    <NoZoneYet/>
    return
  }

  <div class="row">
    <Totals tally={pairing.tally(desk.hosts, @pairs)}/>
    if not planning.changes.is_empty() {
      <div class="segmented end" role="group" aria-label="Which radio to show">
        <button aria-pressed={not @shows_plan} on.click={@wants_plan = false}>
          "As it arrived"
        </button>
        <button aria-pressed={@shows_plan} on.click={@wants_plan = true}>"As planned"</button>
      </div>
    }
  </div>
  <div class="comparison">
    <Board
      visitors={@visitors}
      hosts={desk.hosts}
      pairs={@pairs}
      focused={@focused}
      on.pick={show_trace(value)}
    />
    <aside class="stack">
      <TracePanel
        visitors={@visitors}
        hosts={desk.hosts}
        focused={@focused}
        on.pick={show_trace(value)}
      />
      <Repeaters/>
    </aside>
    <Findings pairs={@pairs} focused={@focused} on.pick={show_trace(value)}/>
  </div>
  <NextStep to={:settle}>"Settle the mismatches"</NextStep>
}

pub view Totals(tally: Tally) {
  <ul class="totals">
    <li class="two-way">
      <strong>"{tally.linked} of {tally.talkable}"</strong> " host channels work both ways"
    </li>
    <li class.one-way={tally.one_way > 0}>
      <strong>"{tally.one_way}"</strong>
      if tally.one_way == 1 { " link works only one way" } else { " links work only one way" }
    </li>
    <li class.no-link={tally.misleading > 0}>
      <strong>"{tally.misleading}"</strong>
      if tally.misleading == 1 { " matching name can't talk" } else { " matching names can't talk" }
    </li>
  </ul>
}
