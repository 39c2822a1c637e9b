import test_tabs { BrowserTab, css }
import ../rules/samples { cmd, crew, mayday, peak, tac_1, zone_slot_head }
import ./helpers {
  download, enter, host_field, is_all_settled, on_card, open_at, open_job, open_zone, slots_of,
  visitors_field,
}

with test_tabs

const one_zone = "{zone_slot_head}\nA,1,{mayday}\nA,2,{tac_1}"
const two_zones = "{one_zone}\nB,1,{mayday}"
const renamed = "{zone_slot_head}\nA,1,CREW {mayday}\nA,2,{tac_1}\nB,1,{mayday}"

fn tick_row(tab: BrowserTab, row: Int) {
  tab.click("Lists")
  tab.click(css(".side-visitors tbody tr:nth-child({row}) input"))
  tab.click("Settle")
}

fn with_mayday_ticked() -> BrowserTab {
  tab = open_job("Settle", two_zones, tac_1, slots: 4)
  tab.type("Incident zone", "A")
  tick_row(tab, 1)
  tab
}

fn asks_about(tab: BrowserTab, name: Str) -> Bool {
  tab.count(css(".handset, .sheet")) == 0
    and tab.texts(css(".lost-marks")).any(notice => notice.contains(name))
}

test "renaming a ticked channel stops the planning, though another zone has the old name" {
  set_time_limit(120s)  // It edits the lists, reloads and prints.
  tab = with_mayday_ticked()
  enter(
    tab,
    visitors_field,
    "{zone_slot_head},Use\nA,1,{mayday},,,Team emergency\nA,2,{tac_1}\nB,1,{mayday}",
  )
  expect is_all_settled(tab)
  enter(tab, visitors_field, renamed)
  expect asks_about(tab, "“MAYDAY”")
  tab.reload()
  tab.click("Print")
  expect asks_about(tab, "“MAYDAY”")

  tick_row(tab, 1)
  tab.click("I've checked")
  expect is_all_settled(tab) and tab.is_visible("2 of 4 slots used, 0 changed")
  expect tab.is_disabled("Match the host's numbers")
  tab.click("Print")
  expect download(tab).lines()[1..] == [
    "A,1,CREW MAYDAY,153.8300,none,153.8300,none,locked,",
    "A,2,TAC 1,168.0500,none,168.0500,none,,",
    "B,1,MAYDAY,153.8300,none,153.8300,none,locked,",
  ]
}

test "removing a ticked channel stops the planning, even if its line was added after the tick" {
  tab = open_job("Settle", one_zone, tac_1, slots: 4)
  tick_row(tab, 1)
  enter(tab, visitors_field, two_zones)
  enter(tab, visitors_field, one_zone)
  expect asks_about(tab, "“MAYDAY”")
}

test "unticking the line that kept the name doesn't answer for the one that lost it" {
  tab = with_mayday_ticked()
  enter(tab, visitors_field, renamed)
  tick_row(tab, 3)
  expect asks_about(tab, "“MAYDAY”")
}

test "a tick in a job that an older page saved is kept, and a rename is still asked about" {
  saved = `{"visitors":{"list":"LIST"},"host":{"list":"TAC 1,168.05,,168.05"},"slot_count":4,`
    + `"locked_names":["mayday"],"plan":{"zone":{"name":"A","how":"listed"}}}`
  tab = open_at("Settle")
  tab.store(:local, "fire-radio-job", saved.replace("LIST", two_zones.replace("\n", `\n`)))
  tab.reload()
  tab.click("Settle")
  expect is_all_settled(tab) and tab.is_disabled("Match the host's numbers")
  enter(tab, visitors_field, renamed)
  expect asks_about(tab, "“MAYDAY”")
}

test "correcting a switched-off repeater stops the planning, though the other list still has it" {
  tab = open_job("Compare", "{cmd}\n{peak}", "{cmd}\n{peak}", slots: 4)
  tab.click("Bald Peak is on the air")
  corrected = "{cmd}\nBald Peak,168.7,110.9,170.975,103.5,repeater"
  enter(tab, each(visitors_field, host_field), corrected)
  expect asks_about(tab, "Bald Peak")
  tab.click("Compare")
  tab.click(css(".repeater input:checked"))
  tab.click("I've checked")
  tab.click("Print")
  expect on_card(tab, "footer p") == ["You can't talk on the host's: CMD"]
}

test "a ticked line that gets its name back, or is renamed after it's unticked, asks nothing" {
  set_time_limit(120s)  // It edits the lists many times.
  tab = with_mayday_ticked()
  enter(tab, visitors_field, renamed)
  expect tab.texts(css(".lost-marks p")) == [
    "You locked “MAYDAY”, but fewer channels have that name now. "
      + "If one was renamed, lock it again under Lists.",
    "Nothing is planned until you've checked. I've checked",
  ]

  enter(tab, visitors_field, two_zones)
  expect is_all_settled(tab)
  tick_row(tab, 1)
  enter(tab, visitors_field, renamed)
  expect is_all_settled(tab)
}

test "a ticked line that's renamed in one tab is asked about in another, whatever that one edits" {
  first = with_mayday_ticked()
  second = open_at("Settle")
  enter(first, visitors_field, renamed)
  enter(second, host_field, "{tac_1}\n{mayday}")
  expect asks_about(first, "“MAYDAY”") and asks_about(second, "“MAYDAY”")
}

test "correcting a name doesn't quietly unlock a channel that was ticked" {
  tab = open_job("Lists", "GAURD, 168.625, , 168.625", "GUARD, 168.625, 110.9, 168.625, 110.9")
  tab.click("Lock GAURD")
  tab.type(visitors_field, "GUARD, 168.625, , 168.625")
  tab.click("Settle")
  expect not tab.is_visible("Reprogram slot 1")
  expect tab.has_text(css(".lost-marks"), "You locked “GAURD”, but no channel has that name now.")
  tab.click("Lists")
  tab.click("Lock GUARD")
  tab.click("Settle")
  tab.click("I've checked")
  expect tab.is_visible("Add in slot 2") and not tab.is_visible("Reprogram slot 1")
}

test "correcting a repeater's line doesn't quietly put it back on the air" {
  tab = open_job("Compare", "A, 170, , 168", "CMD, 170, , 168\nPeek, 168, , 170, , repeater")
  tab.click("Peek is on the air")
  tab.click("Lists")
  tab.type(host_field, "CMD, 170, , 168\nPeak, 168, , 170, , repeater")
  tab.click("Print")
  expect not on_card(tab, "li").has("1 A Host's CMD")
  tab.click("Compare")
  expect tab.has_text(css(".lost-marks"), "You switched off Peek, which has since been edited")
  tab.click("Peak is on the air")
  tab.click("I've checked")
  tab.click("Print")
  expect on_card(tab, "li") == ["1 A No link here"]
}

test "one notice lists every lost mark, and checking forgets just those with no line left" {
  set_time_limit(120s)  // It edits the lists many times.
  list = "{zone_slot_head}\nA,1,{mayday}\nA,2,{crew}\nB,1,{mayday}"
  tab = open_zone("A", list, "{cmd}\n{peak}")
  tick_row(tab, 1)
  tick_row(tab, 2)
  tab.click("Compare")
  tab.click("Bald Peak is on the air")
  enter(tab, visitors_field, list.replace("A,1,", "A,1,OUR ").replace("A,2,", "A,2,OUR "))
  enter(tab, host_field, cmd)
  expect tab.count(css(".lost-marks")) == 1
  expect tab.texts(css(".lost-marks p")) == [
    "You locked “CREW”, but no channel has that name now. "
      + "If it was renamed, lock it again under Lists.",
    "You switched off Bald Peak, which has since been edited or removed. "
      + "If it's still down, switch it off again under Compare.",
    "You locked “MAYDAY”, but fewer channels have that name now. "
      + "If one was renamed, lock it again under Lists.",
    "Nothing is planned until you've checked. I've checked",
  ]

  tab.click("I've checked")
  tab.click("Lists")
  tab.type(visitors_field, list.replace("A,1,", "A,1,OUR "))
  tab.type(host_field, "{cmd}\n{peak}")
  expect tab.is_checked("Lock MAYDAY")
  expect not tab.is_checked("Lock OUR MAYDAY") and not tab.is_checked("Lock CREW")
  tab.click("Compare")
  expect tab.is_checked("Bald Peak is on the air")
}

test "a ticked line that's unreadable for a while keeps its tick, and nothing is asked" {
  list = "{crew}\n{mayday}"
  tab = open_job("Lists", list, tac_1, slots: 4)
  tab.click("Lock MAYDAY")
  tab.type(visitors_field, list.replace("MAYDAY,153.83", "MAYDAY,15x"))
  tab.click("Compare")
  expect tab.texts(css(".alert"))
    == ["This leaves out 1 line that couldn't be read. Mend the lists"]
  tab.click("Lists")
  tab.type(visitors_field, list.replace("MAYDAY,153.83", "MAYDAY,153.86"))
  expect tab.is_checked("Lock MAYDAY")
  tab.click("Settle")
  expect slots_of(tab) == ["CREW", "MAYDAY", "Empty", "Empty"] and tab.count(css(".alert")) == 0
}
