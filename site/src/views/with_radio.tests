// What stops the planning, and the notices above a plan.
import test_tabs { css, open_tab }
import ../rules/samples { a_and_sos, coast_and_fire, tacs_and_guard, toned_b }
import ./helpers { host_field, open_job, open_zone, slots_of, visitors_field }

with test_tabs

test "nothing is planned for a list that's too long" {
  tab = open_job("Settle", a_and_sos, toned_b, slots: 1)
  expect tab.has_text(css(".empty"), "goes up to slot 2, but their radios have only 1.")
}

test "nothing is planned while a line, which might be locked, is unreadable" {
  tab = open_job("Settle", a_and_sos.replace("153,", "15e,"), toned_b)
  expect tab.has_text(css(".empty"), "1 line couldn't be read.")
}

test "a zone that doesn't fit stops the planning and is named, though another is picked" {
  tab = open_zone("FIRE", coast_and_fire, tacs_and_guard, slots: 3)
  expect not tab.is_disabled("Undo")
  expect tab.texts(css(".empty p")) == [
    "The visitors' zone COAST goes up to slot 4, but their radios have only 3. "
      + "Shorten the list, or correct the number of slots.",
  ]
}

test "nothing is printed while a column that might hold a lock isn't understood" {
  list = "Name,RX,RX tone,TX,TX tone,Type\nGUARD,168.625,,168.625,,locked"
  tab = open_job("Print", list, "GUARD,168.625,110.9,168.625,110.9")
  expect tab.has_text(css(".empty"), "1 line couldn't be read.") and tab.count(css(".sheet")) == 0
  tab.click("Go to the lists")
  tab.type(visitors_field, list.replace("Type", "Kind"))
  tab.click("Settle")
  expect tab.is_visible("Add in slot 2") and not tab.is_visible("Reprogram slot 1")
}

test "nothing is printed while a host's line is unreadable, since it couldn't be named" {
  tab = open_job("Print", "A, 155, , 155", "A, 155, , 155\nMEDICAL, 155.34, 1567, 155.34")
  expect tab.has_text(css(".empty"), "1 line couldn't be read.") and tab.count(css(".sheet")) == 0
}

test "locking a channel brings it back, even after it was planned away" {
  tab = open_job("Settle", a_and_sos, toned_b, slots: 3)
  tab.click("Edit slot 1: A")
  tab.click("Empty the slot")
  tab.click("Lists")
  tab.click("Lock A")
  tab.click("Settle")
  expect slots_of(tab) == ["A", "SOS", "Empty"]
  expect tab.has_text(css(".outdated"), "what you planned for slot 1 is left out")
  tab.click("Dismiss")
  expect tab.count(css(".outdated")) == 0
}

test "the example's made-up channels don't pass unremarked onto a real reprogramming list" {
  tab = open_tab("/")
  tab.click("Settle")
  tab.click("Add in slot 15")
  tab.click("Lists")
  tab.type(visitors_field, "A, 155, , 155")
  tab.type(host_field, "B, 155, , 155")
  tab.click("Print")
  expect tab.has_text(css(".changes"), "MEDICAL")
  expect tab.has_text(css(".notes"), "15 MEDICAL")
  tab.click("Settle")
  expect tab.has_text(css(".strays"), "planned for 15 MEDICAL.")
  tab.click("Put slot 15 back to empty")
  expect tab.count(css(".strays")) == 0
}

test "however the host's list changes, the sheet points out just the copies that it no longer has" {
  copied = "MED, 156, 100, 156, 100, {each("", "locked")}"
  (edited, still_has_it) = each(
    ("MED, 157, 100, 157, 100", false),
    ("MED, 156, 123, 156, 123", false),
    ("OTHER, 158, , 158", false),
    ("MEDEVAC, 156, 100, 156, 100", true),
  )

  tab = open_job("Settle", "A, 155, , 155", copied)
  tab.click("Add in slot 2")
  tab.click("Lists")
  tab.type(host_field, edited)
  tab.click("Print")
  expect tab.has_text(css(".notes"), "2 MED") == not still_has_it
}
