// Matching the host's numbers, under Settle.
import test_tabs { css }
import ../rules/samples {
  cmd, crew, dir, guard, peak, slot_head, tac_1, tac_2, tac_3, zone_slot_head,
}
import ./helpers {
  download, enter, host_field, is_all_settled, match_numbers, on_card, open_at, open_lists,
  printed_slots, slots_of, to_do,
}

with test_tabs

test "the host's numbers are printed, downloaded and saved" {
  tab = open_lists([crew, tac_2, tac_1], [tac_1, tac_2])
  tab.click(match_numbers)
  expect tab.is_disabled(match_numbers)
  tab.click("Print")
  expect printed_slots(tab) == "1 TAC 1 2 TAC 2 3 CREW" and to_do(tab) == "1 Replace 3 Replace"
  expect download(tab).lines()[1..] == [
    "1,TAC 1,168.0500,none,168.0500,none,,",
    "2,TAC 2,168.2000,none,168.2000,none,,",
    "3,CREW,163.7125,none,163.7125,none,,",
  ]

  tab.reload()
  tab.click("Settle")
  expect slots_of(tab) == ["TAC 1", "TAC 2", "CREW", "Empty"] and tab.is_disabled(match_numbers)
}

test "matching rearranges what's planned so far, in one step for Undo" {
  tab = open_lists([crew, tac_2], [tac_1, tac_3, tac_2])
  tab.click("Take all 2 suggestions")
  expect slots_of(tab) == ["CREW", "TAC 2", "TAC 1", "TAC 3"]
  tab.click(match_numbers)
  expect slots_of(tab) == ["TAC 1", "TAC 3", "TAC 2", "CREW"] and is_all_settled(tab)
  tab.click("Undo")
  expect slots_of(tab) == ["CREW", "TAC 2", "TAC 1", "TAC 3"] and not tab.is_disabled(match_numbers)
}

test "a channel can move to an empty slot, but not beyond the last" {
  tab = open_lists([tac_1, crew], [slot_head, "5,{tac_1}"])
  expect tab.is_disabled(match_numbers)
  enter(tab, host_field, "{slot_head}\n4,{tac_1}")
  tab.click(match_numbers)
  tab.click("Print")
  expect printed_slots(tab) == "2 CREW 4 TAC 1" and to_do(tab) == "1 Erase 4 Add"
}

test "channels are matched by their settings, and one that works one way stays" {
  tab = open_lists(
    ["TAC 1,168.2,,168.2", "BLUE,168.05,,168.05", tac_3],
    [slot_head, "1,{tac_1}", "2,{tac_2}", "4,TAC 3,168.6,110.9,168.6,110.9"],
  )

  tab.click(match_numbers)
  tab.click("Print")
  expect tab.texts(css(".finished td:nth-child(-n+3)")).join(" ")
    == "1 BLUE 168.0500 2 TAC 1 168.2000 3 TAC 3 168.6000"
}

test "a repeater channel is matched only while its repeater is on the air" {
  tab = open_lists([cmd, dir], [slot_head, "3,{dir}", "4,{cmd}", ",{peak}"])
  tab.click(match_numbers)
  expect slots_of(tab) == ["Empty", "Empty", "DIR", "CMD"]
  tab.click("Undo")
  tab.click("Compare")
  tab.click(css("input[type=checkbox]"))
  tab.click("Settle")
  tab.click(match_numbers)
  expect slots_of(tab) == ["CMD", "Empty", "DIR", "Empty"]
}

test "a match that has the number already keeps it, and otherwise the lowest gets it" {
  tab = open_lists(["RED,168.05,,168.05", crew, "BLUE,168.05,,168.05"], [slot_head, "3,{tac_1}"])
  expect tab.is_disabled(match_numbers)
  enter(tab, host_field, "{slot_head}\n2,{tac_1}")
  tab.click(match_numbers)
  expect slots_of(tab) == ["CREW", "RED", "BLUE", "Empty"]
}

test "only the incident zone is rearranged, by the numbers of all the host's zones" {
  tab = open_lists(
    [
      zone_slot_head,
      "Zone 1,1,{tac_2}",
      "Zone 1,2,{tac_1}",
      "Zone 2,1,{tac_3}",
      "Zone 2,2,{tac_2}",
      "Zone 2,3,{tac_1}",
    ],
    [zone_slot_head, "A,1,{tac_1}", "B,1,{tac_2}", "B,2,{tac_3}"],
  )

  tab.type("Incident zone", "Zone 2")
  tab.click(match_numbers)
  tab.click("Print")
  expect printed_slots(tab) == "1 TAC 1 2 TAC 3 3 TAC 2"
  expect tab.texts(css("header .zone")) == ["Zone 2", "Zone 2"]
  expect download(tab).lines()[1..] == [
    "Zone 1,1,TAC 2,168.2000,none,168.2000,none,,",
    "Zone 1,2,TAC 1,168.0500,none,168.0500,none,,",
    "Zone 2,1,TAC 1,168.0500,none,168.0500,none,,",
    "Zone 2,2,TAC 3,168.6000,none,168.6000,none,,",
    "Zone 2,3,TAC 2,168.2000,none,168.2000,none,,",
  ]
}

test "a host's channel that's not needed still gives its number, and one slot can be put back" {
  tab = open_lists([crew], [tac_1, tac_2])
  tab.click("TAC 1 is not needed")
  tab.click("Edit slot 3: empty")
  tab.type("Copy from the host", "TAC 1")
  tab.click("Save")
  tab.click(match_numbers)
  expect slots_of(tab) == ["TAC 1", "CREW", "Empty", "Empty"]
  tab.click("Put slot 1 back to CREW")
  expect slots_of(tab) == ["CREW", "CREW", "Empty", "Empty"]
}

test "a ticked channel and a locked copy stay put, while the others move around them" {
  tab = open_lists([crew, tac_2], [tac_1, "{guard},locked", tac_3, tac_2])
  tab.click("Lists")
  tab.click("Lock CREW")
  tab.click("Settle")
  tab.click("Take all 2 suggestions")
  expect slots_of(tab) == ["CREW", "TAC 2", "GUARD", "TAC 1"]
  tab.click(match_numbers)
  expect slots_of(tab) == ["CREW", "TAC 1", "GUARD", "TAC 2"] and tab.is_disabled(match_numbers)
}

test "a slot that's only kept for an emergency channel moves, and the card says where to" {
  tab = open_lists(
    [zone_slot_head, "A,1,{crew},,locked", "B,1,{crew}", "B,2,{guard}"],
    ["{guard},locked"],
  )

  tab.type("Incident zone", "B")
  tab.click(match_numbers)
  expect slots_of(tab) == ["GUARD", "CREW", "Empty", "Empty"] and is_all_settled(tab)
  tab.click("Print")
  expect on_card(tab, "footer p") == ["Emergency: 1 GUARD · 2 CREW (crew only)"]
}

test "matching in one tab includes what another has just planned" {
  first = open_lists([crew, tac_2], [tac_1, tac_2])
  second = open_at("Settle")
  expect first.is_disabled(match_numbers)
  second.click("Add in slot 3")
  first.click(match_numbers)
  expect slots_of(second) == ["TAC 1", "TAC 2", "CREW", "Empty"]
  expect second.is_disabled(match_numbers)
}
