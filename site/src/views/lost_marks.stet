// Asks about the ticks and off-air switches that have lost a line.
import ../desk

pub view LostMarksNotice() {
  <div class="alert warning lost-marks">
    <div class="stack">
      for key in desk.lost_marks.locked_names {
        <p>
          "You locked “{key.upper_ascii()}”, but no channel has that name now. "
          "If it was renamed, lock it again under Lists."
        </p>
      }
      for at, repeater in desk.lost_marks.off_air key at { <LostSwitch name={repeater.name}/> }
      for at, mark in desk.lost_marks.thinned key at {
        match mark {
          :tick(key) => <p>
            "You locked “{key.upper_ascii()}”, but fewer channels have that name now. "
            "If one was renamed, lock it again under Lists."
          </p>
          :off_air(repeater) => <LostSwitch name={repeater.name}/>
        }
      }
      <p>
        "Nothing is planned until you've checked. "
        <button class="link" on.click={desk.forget_lost_marks()}>"I've checked"</button>
      </p>
    </div>
  </div>
}

view LostSwitch(name: Str) {
  <p>
    "You switched off {name}, which has since been edited or removed. "
    "If it's still down, switch it off again under Compare."
  </p>
}
