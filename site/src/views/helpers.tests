// What the page tests share. Each run of a test gets 30 s, and most take under five. The few long
// ones ask for more with `set_time_limit`, since they took half of that on a busy machine.
import test_tabs { BrowserTab, css, open_tab }

// The labels of the fields under Lists.
pub const visitors_field = "Visiting crew's list"
pub const host_field = "Host agency's list"
pub const slots_field = "Slots in the visitors' radios"
pub const zones_field = "Zones in the visitors' radios"

pub const match_numbers = "Match the host's numbers"

// Opens the example at one of its steps.
pub fn open_at(step: Str) -> BrowserTab {
  tab = open_tab("/")
  tab.click(step)
  tab
}

// Starts a job with these lists, and goes on to a step.
pub fn open_job(step: Str, visitors: Str, host: Str, slots: Int = 16) -> BrowserTab {
  tab = open_tab("/")
  tab.click("Paste my own lists")
  tab.type(slots_field, "{slots}")
  tab.type(visitors_field, visitors)
  tab.type(host_field, host)
  tab.click(step)
  tab
}

// Starts a job of four slots with these lines, and goes on to Settle.
pub fn open_lists(visitors: [Str], host: [Str]) -> BrowserTab {
  open_job("Settle", visitors.join("\n"), host.join("\n"), slots: 4)
}

// Starts a job, and picks its incident zone under Settle.
pub fn open_zone(zone: Str, visitors: Str, host: Str, slots: Int = 4) -> BrowserTab {
  tab = open_job("Settle", visitors, host, slots: slots)
  tab.type("Incident zone", zone)
  tab
}

// Fills in a field under Lists, and comes back to Settle.
pub fn enter(tab: BrowserTab, label: Str, text: Str) {
  tab.click("Lists")
  tab.type(label, text)
  tab.click("Settle")
}

// The text of these parts of the first crew card.
pub fn on_card(tab: BrowserTab, part: Str) -> List<Text> {
  tab.texts(css(".cards > :first-child {part}"))
}

// What the sheet and then the card say at the foot, without the sheet's standing note.
pub fn footnotes(tab: BrowserTab) -> List<Text> {
  tab.texts(css(".notes li:not(:last-child)")) + on_card(tab, "footer p")
}

pub fn download(tab: BrowserTab) -> Text {
  tab.click("Download the finished list")
  tab.downloads()[0].text()
}

pub fn slots_of(tab: BrowserTab) -> List<Text> { tab.texts(css(".handset .name")) }

// The number and name of each slot on the sheet, which the card has to agree with.
pub fn printed_slots(tab: BrowserTab) -> Text {
  on_sheet = tab.texts(css(".finished td:nth-child(-n+2)"))
  expect on_card(tab, ":is(.slot, .name)") == on_sheet
  on_sheet.join(" ")
}

// The slot and the task of each line of the reprogramming list.
pub fn to_do(tab: BrowserTab) -> Text { tab.texts(css(".changes td:nth-child(-n+2)")).join(" ") }

pub fn is_all_settled(tab: BrowserTab) -> Bool { tab.count(css(".all-settled")) == 1 }

// How many of the host's channels work both ways, as in "1 of 3".
pub fn linked(tab: BrowserTab) -> Text { tab.texts(css(".totals strong"))[0] }
