import test_tabs { css }
import ../rules/samples { cmd, crew, dir, guard, peak, tac_1 }
import ./helpers { enter, host_field, open_job, slots_of }

with test_tabs

const visitors = "A, 155, , 155\nSOS, 153, , 153, , locked"
const host = "B, 155, 100, 155, 100"

test "a slot that's edited by hand shows who it would reach, and is kept" {
  set_time_limit(120s)
  tab = open_job("Settle", visitors, host, slots: 3)
  tab.click("Edit slot 1: A")
  expect tab.texts(css(".outlook p")) == ["One way only", "You hear B, but they can't hear you."]
  tab.type("TX tone", "10")
  expect tab.is_disabled("Save")
    and tab.is_visible("TX tone “10” isn't a tone such as 110.9 or D023.")
  tab.type("TX tone", "100.0")
  expect tab.texts(css(".outlook p")) == ["Host's B"]
  tab.click("Save")
  tab.reload()
  tab.click("Settle")
  expect tab.texts(css(".handset .audience")) == ["Host's B", "Crew only"]
  expect tab.is_visible("2 of 3 slots used, 1 changed")
}

test "a form that's abandoned changes nothing, and a locked slot has no form" {
  set_time_limit(120s)
  tab = open_job("Settle", visitors, host, slots: 3)
  expect tab.texts(css("button.slot .name")) == ["A", "Empty"]
  tab.click("Edit slot 3: empty")
  tab.type("Copy from the host", "1")
  expect tab.value("RX tone") == "100.0"
  tab.press("escape")
  tab.click("Edit slot 3: empty")
  expect tab.value("Name") == "" and slots_of(tab) == ["A", "SOS", "Empty"]
}

test "a change can be put back, undone and redone" {
  set_time_limit(120s)
  tab = open_job("Settle", visitors, host, slots: 3)
  tab.click("Edit slot 1: A")
  tab.click("Empty the slot")
  tab.click("Put slot 1 back to A")
  expect slots_of(tab) == ["A", "SOS", "Empty"]
  tab.click("Undo")
  expect slots_of(tab) == ["Empty", "SOS", "Empty"]
  tab.click("Undo")
  expect slots_of(tab) == ["A", "SOS", "Empty"] and tab.is_disabled("Undo")
  tab.click("Redo")
  expect slots_of(tab) == ["Empty", "SOS", "Empty"]
}

test "locking a channel brings it back, even after it was planned away" {
  set_time_limit(120s)
  tab = open_job("Settle", visitors, host, slots: 3)
  tab.click("Edit slot 1: A")
  tab.click("Empty the slot")
  tab.click("Lists")
  tab.click("Lock A")
  tab.click("Settle")
  expect slots_of(tab) == ["A", "SOS", "Empty"]
  expect tab.has_text(css(".outdated"), "what you planned for slot 1 is left out")
  tab.click("Dismiss")
  expect tab.count(css(".outdated")) == 0
}

test "nothing is planned for a list that's too long" {
  set_time_limit(120s)
  tab = open_job("Settle", visitors, host, slots: 1)
  expect tab.has_text(css(".empty"), "goes up to slot 2, but their radios have only 1.")
}

test "nothing is planned while a line, which might be locked, is unreadable" {
  set_time_limit(120s)
  tab = open_job("Settle", visitors.replace("153,", "15e,"), host)
  expect tab.has_text(css(".empty"), "1 line couldn't be read.")
}

test "a host's emergency channel that's copied by hand is locked too" {
  set_time_limit(120s)
  tab = open_job("Settle", visitors, "MED, 156, , 156, , locked", slots: 3)
  tab.click("Edit slot 3: empty")
  tab.type("Copy from the host", "1")
  tab.click("Save")
  expect slots_of(tab) == ["A", "SOS", "MED"] and tab.texts(css("button.slot .name")) == ["A"]
}

test "the form refuses what a list would, so that the download can be read back" {
  set_time_limit(120s)
  tab = open_job("Settle", visitors, host, slots: 3)
  tab.click("Edit slot 1: A")
  (label, text, reason) = each(
    ("Name", "\u{a0}", "The channel needs a name."),
    ("Use", " locked", "looks like a tone or a lock"),
    ("RX tone", "110.0", "RX tone “110.0” isn't a standard tone."),
    ("TX tone", "110.0", "TX tone “110.0” isn't a standard tone."),
    ("TX (MHz)", "", "There's a TX tone but no TX frequency."),
  )

  tab.type("TX tone", "100.0")
  tab.type(label, text)
  expect tab.is_disabled("Save") and tab.has_text(css(".outlook"), reason)
}

test "a stray click beside the form doesn't throw away what was typed" {
  set_time_limit(120s)
  tab = open_job("Settle", visitors, host, slots: 3)
  tab.click("Edit slot 3: empty")
  tab.type("Name", "MINE")
  tab.point_at(css("dialog"), -20.0, 20.0)
  tab.pointer_down()
  tab.pointer_up()
  expect tab.is_visible("Save") and tab.value("Name") == "MINE"
}

const air_guard = "AIR {guard},locked"

test "the crew's only link to a host's emergency channel can't be given up, but another slot can" {
  set_time_limit(120s)
  tab = open_job("Settle", "{guard}\n{crew}", "{air_guard}\n{tac_1}", slots: 2)
  tab.click("Choose a slot for TAC 1")
  expect tab.texts(css("[role=menuitem] small")) == ["Kept for AIR GUARD", "Crew only"]
  expect tab.is_disabled(css("[role=menuitem]", text: "1 · GUARD Kept for AIR GUARD"))
  tab.click(css("[role=menuitem] > span", text: "2 · CREW"))
  expect slots_of(tab) == ["GUARD", "TAC 1"]
}

test "that slot can't be emptied or tuned away, but it can be renamed" {
  set_time_limit(120s)
  tab = open_job("Settle", "{guard}\n{crew}", "{air_guard}\n{tac_1}", slots: 2)
  tab.click("Edit slot 1: GUARD")
  expect tab.is_disabled("Empty the slot") and tab.has_text(css(".kept"), "AIR GUARD")
  tab.type("RX (MHz)", "168.65")
  expect tab.is_disabled("Save") and tab.has_text(css(".outlook"), "kept for AIR GUARD")
  tab.press_in("RX (MHz)", "enter")
  expect tab.is_visible("Save") and tab.is_visible("2 of 2 slots used, 0 changed")
  tab.type("RX (MHz)", "168.625")
  tab.type("Name", "MAYDAY")
  tab.click("Save")
  expect slots_of(tab) == ["MAYDAY", "CREW"]
}

test "either of two links to an emergency channel can be emptied, but then the other can't" {
  set_time_limit(120s)
  (first, second) = each(("1: GUARD", "2: GUARD 2"), ("2: GUARD 2", "1: GUARD"))
  both = "{guard}\nGUARD 2,168.625,,168.625,110.9"
  tab = open_job("Settle", both, "{air_guard}\n{tac_1}", slots: 2)
  tab.click("Edit slot {first}")
  tab.click("Empty the slot")
  expect tab.is_visible("1 of 2 slots used, 1 changed")
  tab.click("Edit slot {second}")
  expect tab.is_disabled("Empty the slot")
}

test "a talkaround doesn't stand in for the last slot that goes through the repeater" {
  set_time_limit(120s)
  tab = open_job("Settle", "{cmd}\n{dir}", "{cmd},locked\n{peak}", slots: 2)
  tab.click("Edit slot 1: CMD")
  tab.type("TX (MHz)", "170.975")
  expect tab.is_disabled("Empty the slot") and tab.is_disabled("Save")
  tab.click("Cancel")
  tab.click("Edit slot 2: DIR")
  tab.click("Empty the slot")
  expect slots_of(tab) == ["CMD", "Empty"]
}

test "a change that was planned before the host's lock stays, and a link can be taken back" {
  set_time_limit(120s)
  (own, step, left) = each(
    (guard, "Undo", "Empty"),
    // The copy has the very settings that slot 1 arrived with, so that counts as a move.
    (guard, "Put slot 2 back to empty", "GUARD"),
    ("GUARD,168.625,,168.625", "Put slot 2 back to empty", "Empty"),
  )

  tab = open_job("Settle", own, "AIR {guard}", slots: 2)
  tab.click("Edit slot 1: GUARD")
  tab.click("Empty the slot")
  tab.click("Edit slot 2: empty")
  tab.type("Copy from the host", "1")
  tab.click("Save")
  enter(tab, host_field, air_guard)
  expect slots_of(tab) == ["Empty", "AIR GUARD"]
  tab.click(step)
  expect slots_of(tab) == [left, "Empty"]
}
