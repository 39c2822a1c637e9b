import test_tabs { css }
import ../rules/samples { cmd, crew, peak }
import ./helpers { footnotes, on_card, open_at, open_job, slots_of }

with test_tabs

const settled = "The crew can talk both ways on every host channel that they need."

test "the example is settled by the suggestions and one hard choice" {
  tab = open_at("Settle")
  tab.click("Take all 8 suggestions")
  expect tab.texts(css(".totals strong")) == ["10 of 11", "0", "0"]
  expect tab.texts(css(".gaps h3")) == ["STAGING Check-in"] and not tab.is_visible(settled)

  tab.click("Choose a slot for STAGING")

  // Slots 13 and 14 arrived locked, and slot 15 now has the host's emergency channel.
  offered = tab.texts(css("[role=menuitem] > span")).map(text => text.cut(' ').0.to_int() else 0)
  expect offered == [1, 2, 3, 4, 5, 6, 7, 8, 9, 10, 11, 12, 16]
  tab.click(css("[role=menuitem] > span", text: "11 · HARBOR"))
  expect tab.is_visible(settled) and tab.is_visible("16 of 16 slots used, 9 changed")
  expect slots_of(tab).join(", ")
    == "COAST DISP, CREW NET, FED CMD 1, CMD NORTH, TAC 1, HOME TAC 2, TAC 2, VFIRE21, "
      + "AIR-GROUND, WATER, STAGING, WEATHER, COAST MAYDAY, AIR GUARD, MEDICAL, TAC 3"
}

test "taking every suggestion is one step to undo" {
  tab = open_at("Settle")
  tab.click("Take all 8 suggestions")
  tab.click("Undo")
  expect tab.is_visible("14 of 16 slots used, 0 changed")
}

test "suggestions can be taken one at a time, in any order" {
  tab = open_at("Settle")
  expect tab.texts(css(".difference"))[..2] == ["RX tone none → 103.5", "TX tone 100.0 → 123.0"]
  tab.click("Add in slot 16")
  tab.click("Reprogram slot 4")
  tab.click("Rename to TAC 2")
  expect tab.texts(css(".totals strong")) == ["6 of 11", "2", "2"]
  expect tab.is_visible("Add in slot 15")
}

test "giving up a channel that was in use brings its mismatch back" {
  tab = open_job("Settle", "A, 155, , 155", "X, 155, , 155\nY, 156, , 156", slots: 1)
  tab.click("Choose a slot for Y")
  expect tab.texts(css("[role=menuitem] small")) == ["Host's X"]
  tab.click(css("[role=menuitem]"))
  expect tab.texts(css(".gaps h3")) == ["X"]
}

test "a channel that isn't needed leaves its slot to the next" {
  tab = open_job("Settle", "A, 151, , 151", "X, 155, , 155\nY, 156, , 156", slots: 2)
  tab.click("X is not needed")
  tab.click("Add in slot 2")
  expect slots_of(tab) == ["A", "Y"] and tab.is_visible(settled)
  tab.click("X is needed after all")
  expect tab.texts(css(".gaps h3")) == ["X"]
}

test "a second press doesn't take the suggestion that moves up into the first one's place" {
  tab = open_job("Settle", "A, 151, , 151", "X, 155, , 155\nY, 156, , 156", slots: 3)
  tab.double_click("Add in slot 2")
  expect slots_of(tab) == ["A", "X", "Empty"]
}

const talkaround = "CMD DIR,170.975,,170.975"
const direct_warning = "This reaches CMD only within direct range."

test "the crew gets the repeater's channel and not its talkaround, whichever is listed first" {
  direct = "CMD DIRECT,170.975,,170.975"
  host = each("{direct}\n{cmd}\n{peak}", "{cmd}\n{direct}\n{peak}")
  tab = open_job("Settle", crew, host, slots: each(16, 2))
  tab.click("Take the suggestion")
  expect tab.is_visible(settled) and tab.count(css(".gaps")) == 0
  tab.click("Print")
  expect tab.texts(css(".changes tbody tr")) == ["2 Add CMD 170.9750 none 168.7000 110.9 Empty"]
  expect not tab.screen().lower_ascii().contains("direct only") and on_card(tab, ".caution") == []
}

test "a talkaround talks with the repeater's channel, but doesn't settle it" {
  tab = open_job("Compare", talkaround, "{cmd}\n{peak}", slots: 2)
  expect tab.is_visible("Talks, names differ")
  tab.click("Settle")
  expect tab.texts(css(".totals strong")) == ["1 of 1", "0", "0"] and not tab.is_visible(settled)
  expect tab.texts(css(".gaps h2")) == ["Host channels that the crew reaches only directly"]
  expect tab.texts(css(".gaps p")) == [
    "Slot 1 talks with it only within direct range, and not through the repeater.",
    "It can go in an empty slot.",
  ]

  tab.click("Take the suggestion")
  expect tab.is_visible(settled)
  tab.click("Print")
  expect tab.texts(css(".changes tbody tr")) == ["2 Add CMD 170.9750 none 168.7000 110.9 Empty"]
  expect on_card(tab, "li") == ["1 CMD DIR Host's CMD {direct_warning}", "2 CMD Host's CMD"]
  expect footnotes(tab) == []
}

test "both printouts name a channel that's reached only directly, needed or not" {
  named = List<Text>.filled(2, "Direct only, not through the repeater: CMD")
  tab = open_job("Settle", talkaround, "{cmd}\n{peak}", slots: 1)
  expect tab.texts(css(".gaps h3")) == ["CMD"] and not tab.is_visible(settled)
  expect tab.texts(css(".gaps button")) == ["Give up a channel", "Not needed"]
  expect not tab.is_visible("Take the suggestion")
  tab.click("Print")
  expect footnotes(tab) == named and not tab.screen().contains("can't talk")
  expect tab.has_text(css(".alert"), "The crew still reaches 1 host channel only directly, and")

  tab.click("Settle")
  tab.click("CMD is not needed")
  expect tab.is_visible(settled) and tab.is_visible("CMD is needed after all")
  tab.click("Print")
  expect footnotes(tab) == named and tab.count(css(".alert")) == 0
}

test "a base station and its mobiles need no repeater" {
  tab = open_job("Settle", "MOBILE,154.28,,153.89", "BASE,153.89,,154.28")
  expect tab.is_visible(settled)
  tab.click("Print")
  expect footnotes(tab) == [] and not tab.screen().lower_ascii().contains("direct")
}

test "a talkaround is direct only under an assumed repeater, and the emergency line says so" {
  tab = open_job("Settle", talkaround, "{cmd},locked", slots: 1)
  tab.click("Assume a repeater for CMD")
  expect not tab.is_visible(settled)
  tab.click("Print")
  expect on_card(tab, "footer p") == [
    "Emergency: 1 CMD DIR (direct only)",
    "Direct only, not through the repeater: CMD",
    "Not confirmed: CMD repeater",
  ]
}
