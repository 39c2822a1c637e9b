// The third step, where the technician decides what goes in each slot.
import icons { Icon }
import ../desk
import ../planning
import ../rules/pairing
import ../rules/radio { Radio }
import ../steps { NextStep }
import ./compare { Totals }
import ./handset { Handset }
import ./mismatches { Mismatches }
import ./slot_editor { SlotEditor }

pub view Settle(radio: Radio) {
  var editing: Int? = none

  <div class="row">
    <Totals tally={pairing.tally(desk.hosts, planning.pairs)}/>
    <UndoAndRedo/>
  </div>
  <div class="bench">
    <Mismatches radio={radio}/>
    <div class="stack">
      <MatchNumbers/>
      <Handset radio={radio} on.edit={@editing = value}/>
    </div>
  </div>
  <NextStep to={:print}>"See the printouts"</NextStep>
  if @editing is some(slot) and radio.can_program(slot) {
    <SlotEditor key={slot} radio={radio} slot={slot} on.close={@editing = none}/>
  }
}

view MatchNumbers() {
  <div class="row">
    <button disabled={not planning.can_match_numbers} on.click={planning.match_numbers()}>
      <Icon name={icons.list_ordered}/>"Match the host's numbers"
    </button>
    <span class="muted">"Locked channels stay put."</span>
  </div>
}

pub view UndoAndRedo() {
  <div class="row end">
    <button class="ghost" disabled={not desk.history.can_undo()} on.click={desk.undo_decision()}>
      <Icon name={icons.undo_2}/>"Undo"
    </button>
    <button class="ghost" disabled={not desk.history.can_redo()} on.click={desk.redo_decision()}>
      <Icon name={icons.redo_2}/>"Redo"
    </button>
  </div>
}
