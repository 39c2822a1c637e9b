// Asks about the ticks and off-air switches that have lost a line.
import ../desk
import ../rules/job { LostMark }

pub view LostMarksNotice() {
  <div class="alert warning lost-marks">
    <div class="stack">
      for at, lost in desk.lost_marks key at { <p>{what_happened(lost)}</p> }
      <p>
        "Nothing is planned until you've checked. "
        <button class="link" on.click={desk.forget_lost_marks()}>"I've checked"</button>
      </p>
    </div>
  </div>
}

fn what_happened(lost: LostMark) -> Text {
  match lost.mark {
    :tick(key) if lost.is_gone =>
      "You locked “{key.upper_ascii()}”, but no channel has that name now. "
        + "If it was renamed, lock it again under Lists."
    :tick(key) => "You locked “{key.upper_ascii()}”, but fewer channels have that name now. "
      + "If one was renamed, lock it again under Lists."
    :off_air(repeater) =>
      "You switched off {repeater.name}, which has since been edited or removed. "
        + "If it's still down, switch it off again under Compare."
  }
}
