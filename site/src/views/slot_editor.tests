import test_tabs { css }
import ../rules/samples { a_and_sos, toned_b }
import ./helpers { open_job, slots_of }

with test_tabs

test "a slot that's edited by hand shows who it would reach, and is kept" {
  tab = open_job("Settle", a_and_sos, toned_b, slots: 3)
  tab.click("Edit slot 1: A")
  expect tab.texts(css(".outlook p")) == ["One way only", "You hear B, but they can't hear you."]
  tab.type("TX tone", "10")
  expect tab.is_disabled("Save")
    and tab.is_visible("TX tone “10” isn't a tone such as 110.9 or D023.")
  tab.type("TX tone", "100.0")
  expect tab.texts(css(".outlook p")) == ["Host's B"]
  tab.click("Save")
  tab.reload()
  tab.click("Settle")
  expect tab.texts(css(".handset .audience")) == ["Host's B", "Crew only"]
  expect tab.is_visible("2 of 3 slots used, 1 changed")
}

test "a form that's abandoned changes nothing, and a locked slot has no form" {
  tab = open_job("Settle", a_and_sos, toned_b, slots: 3)
  expect tab.texts(css("button.slot .name")) == ["A", "Empty"]
  tab.click("Edit slot 3: empty")
  tab.type("Copy from the host", "1")
  expect tab.value("RX tone") == "100.0"
  tab.press("escape")
  tab.click("Edit slot 3: empty")
  expect tab.value("Name") == "" and slots_of(tab) == ["A", "SOS", "Empty"]
}

test "a host's emergency channel that's copied by hand is locked" {
  tab = open_job("Settle", a_and_sos, "MED, 156, , 156, , locked", slots: 3)
  tab.click("Edit slot 3: empty")
  tab.type("Copy from the host", "1")
  tab.click("Save")
  expect slots_of(tab) == ["A", "SOS", "MED"] and tab.texts(css("button.slot .name")) == ["A"]
}

test "the form refuses what a list would, so that the download can be read back" {
  tab = open_job("Settle", a_and_sos, toned_b, slots: 3)
  tab.click("Edit slot 1: A")
  (label, text, reason) = each(
    ("Name", "\u{a0}", "The channel needs a name."),
    ("Use", " locked", "looks like a tone or a lock"),
    ("RX tone", "110.0", "RX tone “110.0” isn't a standard tone."),
    ("TX tone", "110.0", "TX tone “110.0” isn't a standard tone."),
    ("TX (MHz)", "", "There's a TX tone but no TX frequency."),
  )

  tab.type("TX tone", "100.0")
  tab.type(label, text)
  expect tab.is_disabled("Save") and tab.has_text(css(".outlook"), reason)
}

test "a stray click beside the form doesn't throw away what was typed" {
  tab = open_job("Settle", a_and_sos, toned_b, slots: 3)
  tab.click("Edit slot 3: empty")
  tab.type("Name", "MINE")
  tab.point_at(css("dialog"), -20.0, 20.0)
  tab.pointer_down()
  tab.pointer_up()
  expect tab.is_visible("Save") and tab.value("Name") == "MINE"
}
