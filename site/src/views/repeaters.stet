import ../desk
import ../planning
import ../rules/frequency

pub view Repeaters() {
  <section class="card stack repeaters" aria-label="Repeaters">
    <hgroup>
      <h2>"Repeaters"</h2>
      if desk.repeaters.is_empty() {
        <p>
          "Neither list has one, so only radio-to-radio links are traced. "
          "Add them to a list, or assume them in the Settle step."
        </p>
      } else {
        <p>"Switch off any that's down, out of range or back at the visitors' home."</p>
      }
    </hgroup>
    for at, repeater in desk.repeaters key at {
      (input, output) = (repeater.input, repeater.output)
      <div class="row">
        <label class="repeater">
          <input
            type="checkbox"
            role="switch"
            aria-label="{repeater.name} is on the air"
            checked={desk.on_air.has(repeater)}
            on.change={desk.set_on_air(repeater, checked)}
          />
          <span>
            <strong>{repeater.name}</strong>
            <small>
              "{frequency.show(input.frequency)}, {input.tone.phrase()} → "
              "{frequency.show(output.frequency)}, {output.tone.phrase()}"
            </small>
          </span>
        </label>
        if desk.assumed.has(repeater) {
          <span class="badge warning end">"Assumed"</span>
          <button
            class="ghost small"
            aria-label="Remove {repeater.name}"
            on.click={planning.set_assumed(repeater, false)}
          >
            "Remove"
          </button>
        }
      </div>
    }
  </section>
}
