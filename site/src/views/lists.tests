import test_tabs { css }
import ../rules/samples { crew, guard, peak, slot_head, tac_1 }
import ./helpers { host_field, open_at, open_job, visitors_field }

with test_tabs

test "a pasted list is shown as it was understood, and is there after a reload" {
  tab = open_at("Lists")
  tab.click("Paste my own lists")
  expect tab.value(visitors_field) == ""
  tab.type(visitors_field, "CMD, 170.975, D023, 168.7, 110.9\nPeak, 168.7, , 170.975, , repeater")
  tab.reload()
  tab.click("Lists")
  expect tab.texts(css(".side-visitors td"))
    == ["1", "CMD", "170.9750", "D023N", "168.7000", "110.9", ""]
  expect tab.texts(css(".count"))
    == ["Read as 1 channel and 1 repeater", "Read as 0 channels and 0 repeaters"]
}

test "a bad line is pointed out until it's mended" {
  tab = open_at("Lists")
  tab.type(visitors_field, "A, 155, , 155\nB, 155, 1109, 155")
  expect tab.texts(css(".problems li"))
    == ["Line 2: RX tone “1109” isn't a tone such as 110.9 or D023."]
  tab.type(visitors_field, "A, 155, , 155\nB, 155, 110.9, 155")
  expect tab.count(css(".problems")) == 0
}

test "a lock that's ticked stays on its channel when the lines move" {
  tab = open_at("Lists")
  tab.type(visitors_field, "A, 155, , 155\nB, 156, , 156")
  tab.click("Lock B")
  tab.type(visitors_field, "B, 156, 100, 156\nA, 155, , 155")
  expect tab.is_checked("Lock B") and not tab.is_checked("Lock A")
}

test "a file replaces a list only after a yes" {
  tab = open_at("Lists")
  tab.add_file("crew.csv", "text/csv", "A,155,,155".bytes)
  tab.type(css(".side-visitors input[type=file]"), "crew.csv")
  tab.click("Cancel")
  expect tab.value(visitors_field).contains("COAST DISP")
  tab.type(css(".side-visitors input[type=file]"), "crew.csv")
  tab.click("Replace")
  expect tab.value(visitors_field) == "A,155,,155"
}

test "work is erased only after a yes" {
  tab = open_at("Lists")
  tab.type(visitors_field, "A, 155, , 155")
  tab.click("Load the example")
  tab.click("Cancel")
  expect tab.value(visitors_field) == "A, 155, , 155"
  tab.click("Load the example")
  tab.click("Erase")
  tab.click("Lists")
  expect tab.value(visitors_field).contains("COAST DISP")
}

test "two tabs each edit a list, and neither loses the other's" {
  (first, second) = (open_at("Lists"), open_at("Lists"))
  first.type(visitors_field, "A, 155, , 155")
  second.type(host_field, "B, 156, , 156")
  first.type(visitors_field, "C, 157, , 157")
  expect first.value(host_field) == "B, 156, , 156"
  expect second.value(visitors_field) == "C, 157, , 157"
}

test "a list is still read when the browser has no room to save it" {
  tab = open_at("Lists")
  tab.set_storage_full(true)
  tab.type(visitors_field, "A, 155, , 155")
  expect tab.texts(css(".side-visitors .count")) == ["Read as 1 channel and 0 repeaters"]
}

test "a blank row that might be an empty slot is reported, and nothing is printed" {
  tab = open_job("Lists", "{crew}\n{each(",,,", "")}\n{guard},locked", tac_1, slots: 3)
  expect tab.texts(css(".side-visitors .problems li"))
    == ["Line 2: This blank row might be an empty slot. Remove the row, or number the slots."]
  tab.click("Print")
  expect tab.has_text(css(".empty"), "1 line couldn't be read.") and tab.count(css(".sheet")) == 0
}

test "a blank row in the host's list is passed over" {
  tab = open_job("Lists", tac_1, "{crew}\n{each(",,,", "")}\n{guard},locked", slots: 3)
  expect tab.texts(css(".side-host .count")) == ["Read as 2 channels and 0 repeaters"]
  expect tab.count(css(".problems")) == 0
}

test "a blank row that can't move a channel is passed over" {
  list = each("{slot_head}\n1,{crew}\n\n3,{guard},locked", "\n{crew}\n\n{peak}")

  tab = open_job("Lists", list, tac_1, slots: 3)
  expect tab.count(css(".problems")) == 0
  tab.click("Settle")
  expect tab.texts(css(".gaps h3")) == ["TAC 1"] and tab.is_visible("Add in slot 2")
}

test "a number that isn't a standard tone is reported in either list" {
  list = "CMD, 170.9, 168.7, 110.9\nTAC,168.05,110.0,168.05,110.0"
  tab = open_job("Lists", list, list)
  for side in ["visitors", "host"] {
    expect tab.texts(css(".side-{side} .problems li")) == [
      "Line 1: RX tone “168.7” isn't a standard tone. Correct it, or move it if it's a frequency.",
      "Line 2: RX tone “110.0” isn't a standard tone. Correct it, or move it if it's a frequency.",
    ]
  }
}

test "Lists shows the first six bad lines and counts the rest, and Settle counts them all" {
  tab = open_job("Lists", "X,oops\n".repeat(8), tac_1, slots: 4)
  reason = "RX “oops” isn't a frequency in MHz, such as 168.0500."
  expect tab.texts(css(".problems li"))
    == List.filled_by(6, at => "Line {at + 1}: {reason}") + ["…and 2 more."]
  tab.click("Settle")
  expect tab.texts(css(".empty p"))[0].starts_with("8 lines couldn't be read.")
}
