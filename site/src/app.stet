import icons { Icon }
import site
import widgets/dialog
import widgets/tabs
import widgets/toasts
import widgets/tooltips
import ./desk
import ./planning
import ./rules/job { Job }
import ./steps { Step }
import ./views/compare { Compare }
import ./views/lists { Lists }
import ./views/printing { Printing }
import ./views/settle { Settle, UndoAndRedo }
import ./views/with_radio { WithRadio }
import ./views/zone_picker { ZonePicker }

const config = site.Config { base: "./" }

view Page() {
  <div id="top">
    <Masthead/>
    <main>
      if desk.is_damaged {
        <p class="alert danger">
          "The job that was saved in this browser can't be read, so here's the example."
        </p>
      }
      <ExampleNotice/>
      <ZonePicker/>
      <tabs.Panel id="steps" class="step">
        match steps.current {
          :lists => <Lists/>
          :compare => <Compare/>
          :settle => {
            // A zone can be picked while there's no radio to settle, and that can be undone too.
            if planning.finished is none and not desk.visitor_listing.zones.is_empty() {
              <UndoAndRedo/>
            }
            <WithRadio>
              view ready(radio) { <Settle key={desk.incident_zone} radio={radio}/> }
            </WithRadio>
          }
          :print => <WithRadio>
            view ready(radio) { <Printing radio={radio}/> }
          </WithRadio>
        }
      </tabs.Panel>
    </main>
    <dialog.ConfirmDialog/>
    <toasts.ToastList/>
    <tooltips.Tooltips/>
  </div>
}

view Masthead() {
  <header class="masthead dark screen-only">
    <h1><Icon name={icons.radio_tower}/>"Fire Radio Lists Compared"</h1>
    <tabs.Tabs
      id="steps"
      aria-label="Steps"
      items={Step.all}
      selected={steps.current}
      on.select={steps.go_to(value)}
    >
      view label(step) { {step.label} }
    </tabs.Tabs>
    <div class="row">
      <button class="ghost small" on.click={start_over(job.sample)}>"Load the example"</button>
      <button class="ghost small" on.click={start_over(Job {})}>"Start a new job"</button>
    </div>
  </header>
}

view ExampleNotice() {
  if desk.current.has_example_list() {
    <p class="example-notice screen-only">
      <span>
        <strong>"This is a made-up incident. "</strong>
        "Look around to see who can really hear whom, but don't program a radio from it."
      </span>
      <button class="small" on.click={start_over(Job {})}>"Paste my own lists"</button>
    </p>
  }
}

action start_over(fresh: Job) {
  skip if running

  has_work = desk.current != job.sample and desk.current != Job {}
  if has_work {
    detail = "Both lists and every change that you've planned will be erased."
    is_sure =
      await dialog.confirm("Erase this job?", detail: detail, accept: "Erase", is_destructive: true)
    if not is_sure { return }
  }

  desk.start_over(fresh)
  steps.go_to(if fresh.has_example_list() { :compare } else { :lists })
}
