// What the printouts and the download say of zones.
import test_tabs { css }
import ../rules/samples { cmd, crew, dir, guard, mayday, peak, tac_1, tac_2, zone_slot_head }
import ./helpers {
  download, enter, footnotes, is_all_settled, on_card, open_zone, printed_slots, slots_field,
  visitors_field, zones_field,
}

with test_tabs

test "the printouts have just the incident zone, and the download has every zone" {
  tab = open_zone("FIRE", "{zone_slot_head}\nCOAST,3,{crew}\nFIRE,1,{tac_2}\nSPARE,2", tac_1)
  tab.click("Add in slot 2")
  tab.click("Print")
  expect tab.texts(css("header .zone")) == ["Zone FIRE", "Zone FIRE"]
  expect printed_slots(tab) == "1 TAC 2 2 TAC 1"
  expect download(tab).lines() == [
    "{zone_slot_head},Use",
    "COAST,3,CREW,163.7125,none,163.7125,none,,",
    "FIRE,1,TAC 2,168.2000,none,168.2000,none,,",
    "FIRE,2,TAC 1,168.0500,none,168.0500,none,,",
    "SPARE,1",
  ]
}

test "a host's channel is given the lowest slot of the first zone that has it, needed or not" {
  list = "{zone_slot_head}\nZ,1\nA,1,{tac_1}\nZ,4,{tac_1}\nZ,3,MY {tac_1}\nFIRE,1,{crew}"
  tab = open_zone("FIRE", list, "{tac_1}\n{tac_2}")
  expect tab.texts(css(".gaps .elsewhere")) == ["The crew has it in zone Z, slot 3."]
  tab.click("TAC 1 is not needed")
  expect tab.texts(css(".set-aside .elsewhere")) == ["The crew has it in zone Z, slot 3."]
  tab.click("Print")
  expect footnotes(tab) == [
    "Still no two-way link: TAC 2",
    "Left out as not needed: TAC 1 (in zone Z, slot 3)",
    "You can't talk on the host's: TAC 2, TAC 1 (in zone Z, slot 3)",
  ]
}

test "a channel that's direct only is given the other zone's slot that goes through the repeater" {
  list = "{zone_slot_head}\nCOAST,1,{dir}\nCOAST,2,{cmd}\nFIRE,1,{dir}\nFIRE,2,{crew}"
  tab = open_zone("FIRE", list, "{cmd}\n{peak}", slots: 2)
  expect tab.texts(css(".gaps h3")) == ["CMD"] and not is_all_settled(tab)
  tab.click("Print")
  expect footnotes(tab)
    == List<Text>.filled(2, "Direct only, not through the repeater: CMD (in zone COAST, slot 2)")
  tab.click("Settle")
  tab.type("Incident zone", "COAST")
  expect is_all_settled(tab)
}

test "a zone whose name starts with Zone isn't called “Zone Zone” anywhere" {
  set_time_limit(120s)  // It goes back to Lists many times.
  list = "{zone_slot_head}\nZONE 1,1,{tac_1}\nZONE 1,4,{guard},locked\nZone 2,1,{crew}"
  tab = open_zone("Zone 2", list, tac_1)
  expect tab.texts(css(".handset header p"))[0] == "Zone 2"
  expect tab.texts(css(".gaps .elsewhere")) == ["The crew has it in ZONE 1, slot 1."]
  tab.click("Print")
  expect tab.texts(css("header .zone")) == ["Zone 2", "Zone 2"]
  expect on_card(tab, "footer p") == [
    "Emergency: GUARD (in ZONE 1, slot 4)",
    "You can't talk on the host's: TAC 1 (in ZONE 1, slot 1)",
  ]

  enter(tab, visitors_field, list.replace("Zone 2", "Zone 3"))
  expect tab.texts(css(".no-zone p"))[0].starts_with("Zone 2 is no longer")
  enter(tab, zones_field, "3")
  tab.type("New zone's name", "zone 3")
  expect tab.is_visible("The list already has a Zone 3.")
  enter(tab, slots_field, "3")
  expect tab.has_text(css(".empty"), "The visitors' ZONE 1 goes up to slot 4")
}

test "the warning, the sheet and the card each give every kind of shortfall, in their order" {
  list = "{zone_slot_head}\nA,1,{mayday},,locked\nB,1,{dir}"
  tab = open_zone("B", list, "{cmd}\n{tac_1}\n{tac_2}\nWX,162.55\n{peak}")
  tab.click("TAC 2 is not needed")
  tab.click("Print")
  expect tab.texts(css(".alert")) == [
    "The crew still lacks 1 of its own emergency channels in this zone and can't talk on "
      + "1 host channel and reaches 1 host channel only directly, and both printouts say so. "
      + "Go back and settle",
  ]
  expect footnotes(tab) == [
    "The crew's emergency channels outside this zone: MAYDAY (in zone A, slot 1)",
    "Direct only, not through the repeater: CMD",
    "Still no two-way link: TAC 1",
    "Left out as not needed: TAC 2",
    "The host only listens on: WX",
    "Emergency: MAYDAY (in zone A, slot 1)",
    "You can't talk on the host's: TAC 1, TAC 2, WX",
    "Direct only, not through the repeater: CMD",
  ]
}
