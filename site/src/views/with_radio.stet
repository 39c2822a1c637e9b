import ../desk
import ../planning
import ../rules/radio { Radio }
import ../steps { BackToLists }
import ./lost_marks { LostMarksNotice }

// Draws a step that needs the finished list, or says why there isn't one yet.
pub view WithRadio(ready: view(Radio)) {
  if planning.finished is some(finished) {
    if not planning.outdated.is_empty() { <Outdated/> }
    if not planning.strays.is_empty() { <Strays/> }
    ready(finished)
  } else if desk.problem_count > 0 {
    <BackToLists>
      "{desk.problem_count.with_noun("line", "lines")} couldn't be read. Nothing is planned until "
      "that's mended, so that no emergency channel can be overlooked."
    </BackToLists>
  } else if not desk.has_both_lists {
    <BackToLists>"Paste both agencies' channels first."</BackToLists>
  } else if not desk.lost_marks.is_empty() {
    <LostMarksNotice/>
  } else {
    highest = desk.visitors.map(listed => listed.number).max() else 0
    <BackToLists>
      "The visitors' list goes up to slot {highest}, but their radios have only "
      "{desk.current.slot_count}. Shorten the list, or correct the number of slots."
    </BackToLists>
  }
}

view Outdated() {
  slots = planning.outdated.map(change => "slot {change.slot}").join(", ")

  <p class="alert warning outdated screen-only">
    <span>
      "The visitors' radio has been edited, so what you planned for {slots} is left out. "
      <button class="link" on.click={planning.forget_outdated()}>"Dismiss"</button>
    </span>
  </p>
}

view Strays() {
  <p class="alert warning strays screen-only">
    "Neither list has the settings that are planned for {planning.strays.join(", ")}. "
    "Put back any that came from the example or from an earlier list."
  </p>
}
