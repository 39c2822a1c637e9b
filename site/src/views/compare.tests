import test_tabs { css, open_tab }
import ./helpers { host_field, open_job }

with test_tabs

test "the example opens on its totals" {
  expect open_tab("/").texts(css(".totals li")) == [
    "4 of 11 host channels work both ways",
    "3 links work only one way",
    "3 matching names can't talk",
  ]
}

test "a wire joins its own two rows, and points only at the side that hears" {
  visitors = "Slot, Name, RX, TX\n4, A, 151, 151\n9, B, 155, 155"
  tab = open_job("Compare", visitors, "A, 152, , 152\nY, 153, , 153\nZ, 155, 100, 155")
  expect tab.count(css(".wire")) == 2
  expect tab.attribute(css(".wire.no-link .line"), "d")
    == "M 0 20 H 12 C 100 20 100 20 188 20 H 200"
  expect tab.attribute(css(".wire.one-way .line"), "d")
    == "M 0 60 H 12 C 100 60 100 100 188 100 H 200"
  expect tab.attribute(css(".wire .arrow"), "d") == "M 0 60 l 12 -6 v 12 z"
  expect tab.texts(css(".jacks .one-way .name")) == ["B", "Z"]
}

test "a repeater that's switched off takes its links with it" {
  tab = open_tab("/")
  tab.click("Bald Peak is on the air")
  expect tab.texts(css(".totals strong")) == ["3 of 11", "3", "3"]
  tab.click("Owl Ridge is on the air")
  tab.click("Bald Peak is on the air")
  expect tab.texts(css(".totals strong")) == ["4 of 11", "2", "3"]
}

test "a comparison says what it leaves out" {
  tab = open_job("Compare", "A, 155, , 155\nB, oops", "A, 155, , 155")
  expect tab.has_text(css(".alert"), "This leaves out 1 line that couldn't be read.")
}

test "with a list missing, Compare asks for one" {
  tab = open_job("Compare", "A, 155, , 155", "")
  tab.click("Go to the lists")
  expect tab.is_visible(host_field)
}

test "the findings put the dangerous pairs first, and give the settings that differ" {
  tab = open_tab("/")
  expect tab.texts(css(".findings .verdict")) == [
    "Same name, no link", "Same name, no link", "Same name, no link",
    "Host can't hear", "Host can't hear", "Visitors can't hear",
    "Talks, names differ", "Talks, names differ", "Talks", "Talks",
  ]
  expect tab.texts(css(".findings tbody tr:nth-child(4) td")) == [
    "4 · FED CMD 2",
    "CMD NORTH",
    "Host can't hear",
    "RX tone none vs 103.5 TX tone 100.0 vs 123.0",
  ]
  tab.click("Trace TENDERS with WATER")
  expect tab.texts(css(".direction h3 strong")) == ["heard", "not heard"]
}

test "the board shows the radio as it's planned, or as it arrived" {
  tab = open_tab("/")
  tab.click("Settle")
  tab.click("Take all 8 suggestions")
  tab.click("Compare")
  expect tab.count(css(".wire.two-way")) == 10 and tab.count(css(".wire")) == 10
  tab.click(css(".jacks.side-visitors .name", text: "MEDICAL"))
  tab.click("As it arrived")
  expect tab.texts(css(".totals strong")) == ["4 of 11", "3", "3"]
  expect tab.texts(css(".jack[aria-pressed=true] .name")) == ["FED CMD 2", "CMD NORTH"]
}

test "each channel on the board has its number, its name and the frequency that it listens on" {
  tab = open_job("Compare", "Slot, Name, RX, TX\n4, A, 170, 168", "B, 155, , 151")
  expect tab.texts(css(".jack")) == ["4 A 170.0000", "1 B 155.0000"]
}
