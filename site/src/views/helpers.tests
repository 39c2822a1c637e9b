import test_tabs { BrowserTab, css, open_tab }

// Opens the example at one of its steps.
pub fn open_at(step: Str) -> BrowserTab {
  tab = open_tab("/")
  tab.click(step)
  tab
}

// Starts a job with these lists, and goes on to a step.
pub fn open_job(step: Str, visitors: Str, host: Str, slots: Int = 16) -> BrowserTab {
  tab = open_tab("/")
  tab.click("Paste my own lists")
  tab.type("Slots in the visitors' radios", "{slots}")
  tab.type("Visiting crew's list", visitors)
  tab.type("Host agency's list", host)
  tab.click(step)
  tab
}

// Fills in a field under Lists, and comes back to Settle.
pub fn enter(tab: BrowserTab, label: Str, text: Str) {
  tab.click("Lists")
  tab.type(label, text)
  tab.click("Settle")
}

// Lines that several tests build their lists from.
pub const crew = "CREW,163.7125,,163.7125"
pub const guard = "GUARD,168.625,,168.625,110.9"
pub const tac = "TAC 1,168.05,,168.05"
pub const cmd = "CMD,170.975,,168.7,110.9"
pub const peak = "Bald Peak,168.7,110.9,170.975,,repeater"
pub const owl = "Owl Ridge,168.7,123.0,170.975,,repeater"

// The text of these parts of the first crew card.
pub fn on_card(tab: BrowserTab, part: Str) -> List<Text> {
  tab.texts(css(".cards > :first-child {part}"))
}

// What the sheet and then the card say at the foot, without the sheet's standing note.
pub fn footnotes(tab: BrowserTab) -> List<Text> {
  tab.texts(css(".notes li:not(:last-child)")) + on_card(tab, "footer p")
}

pub fn download(tab: BrowserTab) -> Text {
  tab.click("Download the finished list")
  tab.downloads()[0].text().replace("\u{feff}", "")
}

pub fn slots_of(tab: BrowserTab) -> List<Text> { tab.texts(css(".handset .name")) }

// The number and name of each slot on the sheet, which the card has to agree with.
pub fn printed_slots(tab: BrowserTab) -> Text {
  on_sheet = tab.texts(css(".finished td:nth-child(-n+2)"))
  expect on_card(tab, ":is(.slot, .name)") == on_sheet
  on_sheet.join(" ")
}

pub fn is_all_settled(tab: BrowserTab) -> Bool { tab.count(css(".all-settled")) == 1 }
