// The slots that are kept for an emergency channel, whether it's the host's or the crew's.
import test_tabs { css }
import ../rules/samples { cmd, crew, dir, guard, mayday, peak, tac_1, zone_slot_head }
import ./helpers {
  enter, footnotes, host_field, is_all_settled, open_at, open_job, open_zone, slots_of,
}

with test_tabs

const air_guard = "AIR {guard},locked"

test "the crew's only link to a host's emergency channel can't be given up, but another slot can" {
  tab = open_job("Settle", "{guard}\n{crew}", "{air_guard}\n{tac_1}", slots: 2)
  tab.click("Choose a slot for TAC 1")
  expect tab.texts(css("[role=menuitem] small")) == ["Kept for AIR GUARD", "Crew only"]
  expect tab.is_disabled(css("[role=menuitem]", text: "1 · GUARD Kept for AIR GUARD"))
  tab.click(css("[role=menuitem] > span", text: "2 · CREW"))
  expect slots_of(tab) == ["GUARD", "TAC 1"]
}

test "the only link to a host's emergency channel can be renamed, but not emptied or tuned away" {
  tab = open_job("Settle", "{guard}\n{crew}", "{air_guard}\n{tac_1}", slots: 2)
  tab.click("Edit slot 1: GUARD")
  expect tab.is_disabled("Empty the slot") and tab.has_text(css(".kept"), "AIR GUARD")
  tab.type("RX (MHz)", "168.65")
  expect tab.is_disabled("Save") and tab.has_text(css(".outlook"), "kept for AIR GUARD")
  tab.press_in("RX (MHz)", "enter")
  expect tab.is_visible("Save") and tab.is_visible("2 of 2 slots used, 0 changed")
  tab.type("RX (MHz)", "168.625")
  tab.type("Name", "MAYDAY")
  tab.click("Save")
  expect slots_of(tab) == ["MAYDAY", "CREW"]
}

test "either of two links to an emergency channel can be emptied, but then the other can't" {
  (first, second) = each(("1: GUARD", "2: GUARD 2"), ("2: GUARD 2", "1: GUARD"))
  both = "{guard}\nGUARD 2,168.625,,168.625,110.9"
  tab = open_job("Settle", both, "{air_guard}\n{tac_1}", slots: 2)
  tab.click("Edit slot {first}")
  tab.click("Empty the slot")
  expect tab.is_visible("1 of 2 slots used, 1 changed")
  tab.click("Edit slot {second}")
  expect tab.is_disabled("Empty the slot")
}

test "two tabs can't each empty one of the crew's two links to an emergency channel" {
  first = open_job("Settle", "A, 155, , 155\nB, 155, , 155", "SOS, 155, , 155, , locked")
  second = open_at("Settle")
  first.click("Edit slot 1: A")
  second.click("Edit slot 2: B")
  first.click("Empty the slot")
  expect second.is_disabled("Empty the slot")
}

test "a talkaround doesn't stand in for the last slot that goes through the repeater" {
  tab = open_job("Settle", "{cmd}\n{dir}", "{cmd},locked\n{peak}", slots: 2)
  tab.click("Edit slot 1: CMD")
  tab.type("TX (MHz)", "170.975")
  expect tab.is_disabled("Empty the slot") and tab.is_disabled("Save")
  tab.click("Cancel")
  tab.click("Edit slot 2: DIR")
  tab.click("Empty the slot")
  expect slots_of(tab) == ["CMD", "Empty"]
}

test "a change that was planned before the host's lock stays, and a link can be taken back" {
  (own, step, left) = each(
    (guard, "Undo", "Empty"),
    // The copy has the very settings that slot 1 arrived with, so that counts as a move.
    (guard, "Put slot 2 back to empty", "GUARD"),
    ("GUARD,168.625,,168.625", "Put slot 2 back to empty", "Empty"),
  )

  tab = open_job("Settle", own, "AIR {guard}", slots: 2)
  tab.click("Edit slot 1: GUARD")
  tab.click("Empty the slot")
  tab.click("Edit slot 2: empty")
  tab.type("Copy from the host", "1")
  tab.click("Save")
  enter(tab, host_field, air_guard)
  expect slots_of(tab) == ["Empty", "AIR GUARD"]
  tab.click(step)
  expect slots_of(tab) == [left, "Empty"]
}

test "the incident zone's last link to a host's locked channel is kept, whatever other zones have" {
  link = "AG,168.625,,168.625,110.9"
  list = "{zone_slot_head}\nCOAST,1,{link}\nFIRE,1,{link}\nFIRE,2,{crew}"
  tab = open_zone("FIRE", list, "AIR {guard},locked\n{tac_1}", slots: 2)
  tab.click("Choose a slot for TAC 1")
  expect tab.texts(css("[role=menuitem] small")) == ["Kept for AIR GUARD", "Crew only"]
}

const mayday_list = "{zone_slot_head}\nCOAST,1,{mayday},,locked\nFIRE,1,FG,153.83,,153.83"

test "the last slot with the settings of the crew's emergency channel can only be renamed" {
  tab = open_zone("FIRE", mayday_list, "FG,154.28,,154.28")
  tab.click("Choose a slot for FG")
  expect tab.is_disabled(css("[role=menuitem]", text: "1 · FG Kept for MAYDAY"))
  tab.press("escape")
  tab.click("Edit slot 1: FG")
  expect tab.is_disabled("Empty the slot") and tab.has_text(css("p.kept"), "the crew's MAYDAY")
  expect not tab.is_disabled("Save")
  tab.type("TX tone", "100.0")
  expect tab.is_disabled("Save") and tab.has_text(css(".outlook"), "kept for MAYDAY")
  tab.click("Cancel")
  tab.click("Take all 2 suggestions")
  expect is_all_settled(tab)
  tab.click("Print")
  expect tab.texts(css(".finished tbody tr"))
    == ["1 HOME FG 153.8300 none 153.8300 none Changed", "2 FG 154.2800 none 154.2800 none Changed"]
  expect footnotes(tab) == ["Emergency: 1 HOME FG (crew only)"]
}

test "a slot that's kept for both the host's and the crew's emergency channel says so" {
  (theirs, in_menu) = each(("AIR GUARD", "Kept for AIR GUARD, GUARD"), ("GUARD", "Kept for GUARD"))
  list = "{zone_slot_head}\nA,1,{guard},locked\nB,1,{guard.replace("GUARD", "AG")}"
  tab = open_zone("B", list, "{guard.replace("GUARD", theirs)},locked\n{tac_1}")
  tab.click("Choose a slot for TAC 1")
  expect tab.is_disabled(css("[role=menuitem]", text: "1 · AG {in_menu}"))
  expect tab.texts(css("[role=menuitem] small")) == [in_menu]
  tab.press("escape")
  tab.click("Edit slot 1: AG")
  expect tab.texts(css("p.kept")) == [
    "It's kept for the host's {theirs}, which is for emergencies. "
      + "No other slot has as good a link there, so this one can't be emptied.",
    "It's kept for the crew's GUARD, which is for emergencies. "
      + "No other slot in this zone has its settings, so this one can't be emptied or retuned.",
  ]
}
