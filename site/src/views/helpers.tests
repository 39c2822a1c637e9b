import test_tabs { BrowserTab, open_tab }

// Opens the example at one of its steps.
pub fn open_at(step: Str) -> BrowserTab {
  tab = open_tab("/")
  tab.click(step)
  tab
}

// Starts a job with these lists, and goes on to a step.
pub fn open_job(step: Str, visitors: Str, host: Str, slots: Int = 16) -> BrowserTab {
  tab = open_tab("/")
  tab.click("Paste my own lists")
  tab.type("Slots in the visitors' radios", "{slots}")
  tab.type("Visiting crew's list", visitors)
  tab.type("Host agency's list", host)
  tab.click(step)
  tab
}
