// The steps of a job, and which of them is showing.
import icons { Icon }

pub table Step | label: Str {
  lists        | "Lists"
  compare      | "Compare"
  settle       | "Settle"
  print        | "Print"
}

pub var current = Step.compare

pub fn go_to(step: Step) {
  @current = step
  Window.scroll_to("top")
}

pub view NextStep(to: Step, children: view()) {
  <footer class="row next-step">
    <button class="end" on.click={go_to(to)}>children()<Icon name={icons.arrow_right}/></button>
  </footer>
}

// Stands in for a step that can't be done until something in the lists is mended.
pub view BackToLists(children: view()) {
  <div class="card empty">
    <Icon name={icons.clipboard_list}/>
    <p>children()</p>
    <button class="primary" on.click={go_to(:lists)}>"Go to the lists"</button>
  </div>
}
