// The crew's emergency channels in other zones, which are copied into the incident zone.
import test_tabs { css }
import ../rules/samples {
  coast_and_fire, crew, guard, mayday, tac_1, tac_2, tacs_and_guard, zone_slot_head,
}
import ./helpers {
  download, enter, footnotes, is_all_settled, linked, open_job, open_zone, printed_slots, slots_of,
  zones_field,
}

with test_tabs

test "the crew's emergency channel comes along, and the download leaves nothing to settle" {
  set_time_limit(120s)  // It goes through two jobs.
  tab = open_zone("FIRE", coast_and_fire, tacs_and_guard)
  expect tab.texts(css(".gaps :is(h3, p)")) == [
    "AIR GUARD Emergency",
    "The crew has it in zone COAST, slot 4.",
    "The change that's suggested for slot 4 settles this one too.",
    "TAC 1",
    "The crew has it in zone COAST, slot 2.",
    "It can go in an empty slot.",
  ]

  tab.click("Take all 2 suggestions")
  expect is_all_settled(tab)
  tab.click("Print")
  expect tab.texts(css("header .zone")) == ["Zone FIRE", "Zone FIRE"]
  expect printed_slots(tab) == "1 TAC 2 2 TAC 1 4 GUARD"
    and footnotes(tab) == ["Emergency: 4 GUARD"]
  file = download(tab)
  expect file.lines()[1..] == [
    "COAST,1,CREW,163.7125,none,163.7125,none,,",
    "COAST,2,TAC 1,168.0500,none,168.0500,none,,",
    "COAST,4,GUARD,168.6250,none,168.6250,110.9,locked,",
    "FIRE,1,TAC 2,168.2000,none,168.2000,none,,",
    "FIRE,2,TAC 1,168.0500,none,168.0500,none,,",
    "FIRE,4,GUARD,168.6250,none,168.6250,110.9,locked,",
  ]

  tab.click("Load the example")
  tab.click("Erase")
  again = open_zone("FIRE", file, tacs_and_guard)
  expect is_all_settled(again) and again.is_visible("3 of 4 slots used, 0 changed")
}

test "a new zone is filled from the host's list and the crew's emergency channels" {
  tab = open_job("Settle", coast_and_fire, tacs_and_guard, slots: 4)
  enter(tab, zones_field, "3")
  tab.type("New zone's name", "GRANITE")
  tab.click("Start the zone")
  tab.click("Take all 3 suggestions")
  tab.click("Print")
  expect printed_slots(tab) == "1 TAC 1 2 TAC 2 4 GUARD"
  expect download(tab).lines()[1..].map(line => line.cut(',').0).join(" ")
    == "COAST COAST COAST FIRE GRANITE GRANITE GRANITE"
}

test "a channel can be given up for a ticked one's copy, which is locked until it's put back" {
  tab = open_zone("FIRE", "{zone_slot_head}\nCOAST,1,{crew}\nFIRE,1,{tac_2}", tac_1, slots: 1)
  tab.click("Lists")
  tab.click("Lock CREW")
  tab.click("Settle")
  expect tab.texts(css(".transfers button")) == ["Give up a channel", "Not needed"]
  tab.click("Choose a slot for the crew's CREW")
  tab.click(css("[role=menuitem]"))
  expect slots_of(tab) == ["CREW"] and tab.count(css("button.slot, .transfers, .strays")) == 0
  tab.click("Put slot 1 back to TAC 2")
  expect tab.texts(css(".transfers h3")) == ["CREW Emergency"]
}

const guard_at_home = "{zone_slot_head}\nCOAST,1,{guard},locked\nCOAST,2,{tac_1}\nFIRE,1,{crew}"

const guard_on_sheet =
  "The crew's emergency channels outside this zone: GUARD (in zone COAST, slot 1)"

const guard_on_card = "Emergency: GUARD (in zone COAST, slot 1)"

test "all isn't settled while the crew's emergency channel is left out" {
  tab = open_zone("FIRE", guard_at_home, tac_1)
  expect tab.texts(css(".transfers button")) == ["Add in slot 4", "Other slot", "Not needed"]
  tab.click("Add in slot 2")
  expect linked(tab) == "1 of 1" and not is_all_settled(tab)
  tab.click("Print")
  expect tab.has_text(
    css(".alert"),
    "still lacks 1 of its own emergency channels in this zone, and",
  )
  expect footnotes(tab) == [guard_on_sheet, guard_on_card]
  tab.click("Settle")
  tab.click("Add in slot 4")
  expect slots_of(tab) == ["CREW", "TAC 1", "Empty", "GUARD"] and is_all_settled(tab)
}

test "the crew's emergency channel gets the last slot, unless it's marked as not needed" {
  tab = open_zone("FIRE", guard_at_home, tac_1, slots: 2)
  expect tab.texts(css(".transfers button"))[0] == "Add in slot 2"
  expect tab.has_text(css(".gaps"), "No slot is left for it.")
  tab.click("Print")
  expect footnotes(tab) == [
    guard_on_sheet,
    "Still no two-way link: TAC 1 (in zone COAST, slot 2)",
    guard_on_card,
    "You can't talk on the host's: TAC 1 (in zone COAST, slot 2)",
  ]

  tab.click("Settle")
  tab.click("The crew's GUARD is not needed")
  tab.click("Take the suggestion")
  expect slots_of(tab) == ["CREW", "TAC 1"] and is_all_settled(tab)
  tab.click("Print")
  expect footnotes(tab) == [guard_on_sheet, guard_on_card] and tab.count(css(".alert")) == 0
  tab.click("Settle")
  tab.click("The crew's GUARD is needed after all")
  expect not is_all_settled(tab)
}

test "doing without the host's channel doesn't set aside the crew's own, however alike they are" {
  tab = open_zone("FIRE", guard_at_home, "{guard},locked")
  tab.click("GUARD is not needed")
  expect tab.texts(css(".transfers h3")) == ["GUARD Emergency"] and not is_all_settled(tab)
}

test "with no slot left, the crew's emergency channel is listed ahead of the host's, needed or not" {
  list = "{zone_slot_head}\nA,1,{mayday},,locked\nB,1,{crew}"
  tab = open_zone("B", list, "MEDICAL,155.34,,155.34,,locked,Medevac", slots: 1)
  no_room = "No slot is left for it. Give up a channel, or do without."
  expect tab.texts(css(".todo :is(h3, p, button)")) == [
    "MAYDAY Emergency",
    "It's locked in zone A, slot 1, and its copy will be locked too.",
    no_room,
    "Give up a channel",
    "Not needed",
    "MEDICAL Emergency Medevac",
    no_room,
    "Give up a channel",
    "Not needed",
  ]

  tab.click("MEDICAL is not needed")
  tab.click("The crew's MAYDAY is not needed")
  expect is_all_settled(tab)
  expect tab.texts(css(".set-aside :is(h2, h3, p)")) == [
    "Not needed by this crew",
    "MAYDAY",
    "It's the crew's emergency channel in zone A, slot 1.",
    "MEDICAL",
  ]
}
