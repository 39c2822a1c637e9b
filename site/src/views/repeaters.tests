import test_tabs { BrowserTab, css }
import ../rules/samples { cmd, crew, owl, peak }
import ./helpers {
  enter, footnotes, host_field, is_all_settled, linked, on_card, open_job, visitors_field,
}

with test_tabs

const assume = "Assume a repeater for CMD"
const toneless_cmd = "CMD,170.975,,168.7"
const cmd_on_sheet = "2 Add CMD 170.9750 none 168.7000 110.9 Empty"

const unconfirmed: List<Text> = [
  "Assumed, so confirm with the host: CMD repeater",
  "Not confirmed: CMD repeater",
]

// The host's list had no TX tone yet when CMD was copied from it.
fn settled_without_a_tone() -> BrowserTab {
  tab = open_job("Settle", crew, toneless_cmd, slots: 4)
  tab.click(assume)
  tab.click("Take the suggestion")
  expect is_all_settled(tab)
  tab
}

test "a tone that's added to the host's channel reaches the radio, though a repeater was assumed" {
  tab = settled_without_a_tone()
  enter(tab, host_field, cmd)
  expect tab.texts(css(".gaps h3")) == ["CMD"] and not is_all_settled(tab)
  tab.click(assume)
  tab.click("Take the suggestion")
  tab.click("Print")
  expect tab.texts(css(".changes tbody tr")) == [cmd_on_sheet] and footnotes(tab) == unconfirmed
}

test "the real repeater's tone is suggested once it's listed, and the assumed one is gone" {
  tab = settled_without_a_tone()
  enter(tab, host_field, "{cmd}\n{peak}")
  expect tab.texts(css(".handset .audience")) == ["Crew only", "One way only"]
  expect tab.texts(css(".difference")) == ["TX tone none → 110.9"]
  tab.click("Compare")
  expect tab.texts(css(".repeater strong")) == ["Bald Peak"]
  tab.click("Print")
  expect not tab.screen().contains("CMD repeater")
}

test "an assumed repeater outlasts a note, a name and another tone's repeater" {
  tab = open_job("Settle", cmd, cmd, slots: 4)
  tab.click(assume)
  enter(tab, host_field, each("{cmd},,Command", "FIRE {cmd}", "{cmd}\n{owl}"))
  expect is_all_settled(tab)
  tab.click("Print")
  expect footnotes(tab) == unconfirmed
}

test "an assumed repeater doesn't stand in for one that's listed and switched off" {
  tab = open_job("Settle", cmd, cmd, slots: 4)
  tab.click(assume)
  enter(tab, each(host_field, visitors_field), "{cmd}\n{owl}\n{peak}")
  tab.click("Compare")
  tab.click("Bald Peak is on the air")
  tab.click("Settle")
  expect tab.texts(css(".gaps h3")) == ["CMD"] and not is_all_settled(tab)
  tab.click("Print")
  expect on_card(tab, "footer p") == ["You can't talk on the host's: CMD"]
}

test "an assumed repeater doesn't stand in for two that relay in turn, and none is offered" {
  tab = open_job("Settle", cmd, cmd, slots: 4)
  tab.click(assume)
  enter(tab, host_field, "{cmd}\nUp,168.7,,460,,repeater\nDown,460,,170.975,,repeater")
  tab.click("Compare")
  tab.click("Up is on the air")
  tab.click("Down is on the air")
  tab.click("Settle")
  expect tab.texts(css(".gaps h3")) == ["CMD"] and not tab.is_visible(assume)
}

test "a lapsed assumed repeater isn't mentioned, and is still switched off when it counts again" {
  tab = settled_without_a_tone()
  tab.click("Compare")
  tab.click("CMD repeater is on the air")
  enter(tab, host_field, cmd)
  tab.click("Print")
  expect tab.count(css(".sheet")) == 1 and not tab.screen().contains("CMD repeater")
  enter(tab, host_field, toneless_cmd)
  expect tab.has_text(css(".gaps"), "It needs CMD repeater, which is off the air.")
}

test "a repeater that's off the air is off for every step" {
  tab = open_job("Compare", "A, 170, , 168", "CMD, 170, , 168\nPeak, 168, , 170, , repeater")
  expect tab.texts(css(".direction h3 strong")) == ["heard", "heard"]
  tab.click("Peak is on the air")
  expect tab.texts(css(".direction p"))[0] == "It needs Peak, which is off the air."
  tab.click("Settle")
  expect linked(tab) == "0 of 1" and tab.texts(css(".gaps h3")) == ["CMD"]
  tab.click("Print")
  expect on_card(tab, "li") == ["1 A No link here"]
}

test "a repeater in the visitors' list carries calls too" {
  tab = open_job("Print", "A, 170, , 168\nPortable, 168, , 170, , repeater", "CMD, 170, , 168")
  expect on_card(tab, "li") == ["1 A Host's CMD"] and on_card(tab, "footer p") == []
}

test "a repeater that the host didn't list counts only while it's assumed" {
  tab = open_job("Settle", "A, 170.975, , 168.7, 100", "CMD, 170.975, 103.5, 168.7, 110.9")
  expect tab.texts(css(".totals strong")) == ["0 of 1", "0", "0"]
  tab.click("Assume a repeater for CMD")
  expect tab.texts(css(".totals strong")) == ["0 of 1", "1", "0"]
  tab.click("Take the suggestion")
  tab.click("Compare")
  expect tab.texts(css(".totals strong")) == ["1 of 1", "0", "0"]
  expect tab.texts(css(".repeater small")) == ["168.7000, tone 110.9 → 170.9750, tone 103.5"]
  tab.click("Remove CMD repeater")
  expect tab.texts(css(".totals strong")) == ["0 of 1", "0", "1"]
}

test "no repeater is offered to assume while one on the same frequencies needs another tone" {
  tab = open_job("Settle", crew, "{cmd}\n{owl}", slots: 4)
  expect tab.texts(css(".gaps :is(h3, p, button)")) == [
    "CMD",
    "Copying it wouldn't help, since two radios with the host's own settings can't talk. "
      + "Owl Ridge opens only for tone 123.0, but the sender sends tone 110.9.",
    "Not needed",
  ]
}
