import test_tabs { css }
import ../rules/samples {
  cmd, crew, dir, guard, mayday, peak, slot_head, tac_1, tac_2, zone_head, zone_slot_head,
}
import ./helpers {
  download, enter, footnotes, is_all_settled, linked, on_card, open_at, open_job, open_zone,
  printed_slots, slots_field, slots_of, visitors_field, zones_field,
}

with test_tabs

const zoned_host = """
  {zone_slot_head}
  1,1,{tac_1}
  1,16,AIR {guard}
  2,1,{tac_2}
  2,16,AIR {guard},locked
  """

test "a channel in two of the host's zones counts once, and is locked if either is" {
  set_time_limit(120s)
  tab = open_job("Settle", crew, zoned_host, slots: 4)
  expect linked(tab) == "0 of 3" and not tab.is_visible("Incident zone")
  tab.click("Take all 3 suggestions")
  tab.click("Print")
  expect on_card(tab, "li")[1] == "2 AIR GUARD Host's AIR GUARD"
  expect download(tab).lines() == [
    "{slot_head},Use",
    "1,CREW,163.7125,none,163.7125,none,,",
    "2,AIR GUARD,168.6250,none,168.6250,110.9,locked,",
    "3,TAC 1,168.0500,none,168.0500,none,,",
    "4,TAC 2,168.2000,none,168.2000,none,,",
  ]
}

test "two of the host's channels with one number are counted, traced and copied apart" {
  set_time_limit(120s)
  tab = open_job("Compare", tac_2, zoned_host, slots: 4)
  expect linked(tab) == "1 of 3" and tab.texts(css(".side-host .two-way .name")) == ["TAC 2"]
  expect tab.attribute(css(".wire .line"), "d") == "M 0 20 H 12 C 100 20 100 100 188 100 H 200"
  tab.click(css(".side-host .name", text: "TAC 1"))
  expect tab.texts(css(".jack[aria-pressed=true] .name")) == ["TAC 2", "TAC 1"]
  tab.type("Host's channel", "1 · TAC 2")
  expect tab.texts(css(".direction h3 strong")) == ["heard", "heard"]
  tab.click("Settle")
  tab.click("Edit slot 2: empty")
  tab.type("Copy from the host", "TAC 2")
  expect tab.value("RX (MHz)") == "168.2000"
}

const visitors =
  "{zone_slot_head}\nCOAST,1,{crew}\nCOAST,2,{tac_1}\nCOAST,4,{guard},locked\nFIRE,1,{tac_2}"

const host = "{tac_1}\n{tac_2}\nAIR {guard},locked"

test "nothing is compared, settled or printed until one of several zones is picked" {
  set_time_limit(120s)
  tab = open_job("Lists", visitors, host, slots: 4)
  expect tab.count(css(".problems")) == 0
  for step in ["Print", "Settle", "Compare"] {
    tab.click(step)
    expect tab.count(css(".no-zone")) == 1 and tab.count(css(".totals, .sheet")) == 0
  }

  tab.type("Incident zone", "FIRE")
  expect linked(tab) == "1 of 3" and tab.texts(css(".jacks.side-visitors .name")) == ["TAC 2"]
}

test "a lone zone is picked automatically, and keeps its plan when it's picked from two" {
  set_time_limit(120s)
  tab = open_job("Settle", "{zone_slot_head}\nA,1,{crew}", tac_1, slots: 2)
  tab.click("Add in slot 2")
  enter(tab, visitors_field, "{zone_slot_head}\nA,1,{crew}\nB,1")
  expect tab.count(css(".no-zone")) == 1
  tab.type("Incident zone", "A")
  expect slots_of(tab) == ["CREW", "TAC 1"]
  tab.click("Undo")
  expect tab.value("Incident zone") == "" and tab.count(css(".no-zone")) == 1
  tab.click("Redo")
  expect slots_of(tab) == ["CREW", "TAC 1"]
}

test "an empty zone can be picked and compared" {
  set_time_limit(120s)
  tab = open_zone("B", "{zone_slot_head}\nA,1,{crew}\nB,1", tac_1, slots: 2)
  expect slots_of(tab) == ["Empty", "Empty"] and tab.is_visible("Add in slot 1")
  tab.click("Compare")
  tab.click(css(".side-host .jack"))
  expect linked(tab) == "0 of 1"
}

test "a new zone needs room and a name of its own, and too many zones stop the planning" {
  set_time_limit(120s)
  tab = open_zone("FIRE", visitors, host)
  expect not tab.is_visible("Start the zone")
  enter(tab, zones_field, "2")
  expect not tab.is_visible("Start the zone") and linked(tab) == "1 of 3"
  enter(tab, zones_field, "1")
  expect tab.has_text(css(".empty"), "2 zones (COAST, FIRE), but the visitors' radios hold only 1.")

  enter(tab, zones_field, "3")
  for name in [" ", "110.9", "coast"] {
    tab.type("New zone's name", name)
    expect tab.is_disabled("Start the zone")
  }

  expect tab.is_visible("The list already has a zone COAST.")
  tab.type("New zone's name", " GRANITE")
  tab.click("Start the zone")
  expect tab.value("Incident zone") == "GRANITE" and tab.is_visible("0 of 4 slots used, 0 changed")
  enter(tab, zones_field, "")
  expect tab.has_text(
    css(".empty"),
    "(COAST, FIRE, GRANITE), but the visitors' radios hold only 2.",
  )
}

test "another zone that doesn't fit stops the planning, and is named" {
  set_time_limit(120s)
  tab = open_zone("FIRE", visitors, host, slots: 3)
  expect not tab.is_disabled("Undo")
  expect tab.texts(css(".empty p")) == [
    "The visitors' zone COAST goes up to slot 4, but their radios have only 3. "
      + "Shorten the list, or correct the number of slots.",
  ]
}

test "a job that was saved before zones keeps its plan, unless its list has several" {
  set_time_limit(120s)
  saved = `{"visitors":{"list":"Zone,Name,RX,TX\nA,X,151\nSECOND,Y,152"},"host":{"list":"NEW,155"},"slot_count":3,`
    + `"plan":{"changes":[{"slot":3,"after":{"name":"NEW","tuning":{"rx":{"frequency":155000000}}}}]}}`
  tab = open_at("Settle")
  tab.store(:local, "fire-radio-job", saved.replace("SECOND", "A"))
  expect slots_of(tab) == ["X", "Y", "NEW"]
  tab.store(:local, "fire-radio-job", saved.replace("SECOND", "B"))
  expect tab.count(css(".no-zone")) == 1
  tab.type("Incident zone", "A")
  expect slots_of(tab) == ["X", "Empty", "Empty"] and tab.count(css(".outdated")) == 0
}

test "the printouts have just the incident zone, and the download has every zone" {
  set_time_limit(120s)
  tab = open_zone("FIRE", "{zone_slot_head}\nCOAST,3,{crew}\nFIRE,1,{tac_2}\nSPARE,2", tac_1)
  tab.click("Add in slot 2")
  tab.click("Print")
  expect tab.texts(css("header .zone")) == ["Zone FIRE", "Zone FIRE"]
  expect printed_slots(tab) == "1 TAC 2 2 TAC 1"
  expect download(tab).lines() == [
    "{zone_slot_head},Use",
    "COAST,3,CREW,163.7125,none,163.7125,none,,",
    "FIRE,1,TAC 2,168.2000,none,168.2000,none,,",
    "FIRE,2,TAC 1,168.0500,none,168.0500,none,,",
    "SPARE,1",
  ]
}

test "a host's channel is given the lowest slot of the first zone that has it, needed or not" {
  set_time_limit(120s)
  list = "{zone_slot_head}\nZ,1\nA,1,{tac_1}\nZ,4,{tac_1}\nZ,3,MY {tac_1}\nFIRE,1,{crew}"
  tab = open_zone("FIRE", list, "{tac_1}\n{tac_2}")
  expect tab.texts(css(".gaps .elsewhere")) == ["The crew has it in zone Z, slot 3."]
  tab.click("TAC 1 is not needed")
  expect tab.texts(css(".set-aside .elsewhere")) == ["The crew has it in zone Z, slot 3."]
  tab.click("Print")
  expect footnotes(tab) == [
    "Still no two-way link: TAC 2",
    "Left out as not needed: TAC 1 (in zone Z, slot 3)",
    "You can't talk on the host's: TAC 2, TAC 1 (in zone Z, slot 3)",
  ]
}

test "a channel that's direct only is given the other zone's slot that goes through the repeater" {
  set_time_limit(120s)
  list = "{zone_slot_head}\nCOAST,1,{dir}\nCOAST,2,{cmd}\nFIRE,1,{dir}\nFIRE,2,{crew}"
  tab = open_zone("FIRE", list, "{cmd}\n{peak}", slots: 2)
  expect tab.texts(css(".gaps h3")) == ["CMD"] and not is_all_settled(tab)
  tab.click("Print")
  expect footnotes(tab)
    == List<Text>.filled(2, "Direct only, not through the repeater: CMD (in zone COAST, slot 2)")
  tab.click("Settle")
  tab.type("Incident zone", "COAST")
  expect is_all_settled(tab)
}

test "“Not needed” marks and assumed repeaters stay when another zone is picked" {
  set_time_limit(120s)
  tab = open_zone("A", "{zone_slot_head}\nA,1,{crew}\nB,1,{cmd}", "{cmd}\n{tac_1}")
  tab.click("Assume a repeater for CMD")
  tab.click("TAC 1 is not needed")
  tab.type("Incident zone", "B")
  expect is_all_settled(tab) and linked(tab) == "1 of 2"
}

test "the incident zone's last link to a host's locked channel is kept, whatever other zones have" {
  set_time_limit(120s)
  link = "AG,168.625,,168.625,110.9"
  list = "{zone_slot_head}\nCOAST,1,{link}\nFIRE,1,{link}\nFIRE,2,{crew}"
  tab = open_zone("FIRE", list, "AIR {guard},locked\n{tac_1}", slots: 2)
  tab.click("Choose a slot for TAC 1")
  expect tab.texts(css("[role=menuitem] small")) == ["Kept for AIR GUARD", "Crew only"]
}

const mayday_list = "{zone_slot_head}\nCOAST,1,{mayday},,locked\nFIRE,1,FG,153.83,,153.83"

test "the last slot with the settings of the crew's emergency channel can only be renamed" {
  set_time_limit(120s)
  tab = open_zone("FIRE", mayday_list, "FG,154.28,,154.28")
  tab.click("Choose a slot for FG")
  expect tab.is_disabled(css("[role=menuitem]", text: "1 · FG Kept for MAYDAY"))
  tab.press("escape")
  tab.click("Edit slot 1: FG")
  expect tab.is_disabled("Empty the slot") and tab.has_text(css("p.kept"), "the crew's MAYDAY")
  expect not tab.is_disabled("Save")
  tab.type("TX tone", "100.0")
  expect tab.is_disabled("Save") and tab.has_text(css(".outlook"), "kept for MAYDAY")
  tab.click("Cancel")
  tab.click("Take all 2 suggestions")
  expect is_all_settled(tab)
  tab.click("Print")
  expect tab.texts(css(".finished tbody tr"))
    == ["1 HOME FG 153.8300 none 153.8300 none Changed", "2 FG 154.2800 none 154.2800 none Changed"]
  expect footnotes(tab) == ["Emergency: 1 HOME FG (crew only)"]
}

test "the crew's emergency channel comes along, and the download leaves nothing to settle" {
  set_time_limit(120s)
  tab = open_zone("FIRE", visitors, host)
  expect tab.texts(css(".gaps :is(h3, p)")) == [
    "AIR GUARD Emergency",
    "The crew has it in zone COAST, slot 4.",
    "The change that's suggested for slot 4 settles this one too.",
    "TAC 1",
    "The crew has it in zone COAST, slot 2.",
    "It can go in an empty slot.",
  ]

  tab.click("Take all 2 suggestions")
  expect is_all_settled(tab)
  tab.click("Print")
  expect tab.texts(css("header .zone")) == ["Zone FIRE", "Zone FIRE"]
  expect printed_slots(tab) == "1 TAC 2 2 TAC 1 4 GUARD"
    and footnotes(tab) == ["Emergency: 4 GUARD"]
  file = download(tab)
  expect file.lines()[1..] == [
    "COAST,1,CREW,163.7125,none,163.7125,none,,",
    "COAST,2,TAC 1,168.0500,none,168.0500,none,,",
    "COAST,4,GUARD,168.6250,none,168.6250,110.9,locked,",
    "FIRE,1,TAC 2,168.2000,none,168.2000,none,,",
    "FIRE,2,TAC 1,168.0500,none,168.0500,none,,",
    "FIRE,4,GUARD,168.6250,none,168.6250,110.9,locked,",
  ]

  tab.click("Load the example")
  tab.click("Erase")
  again = open_zone("FIRE", file, host)
  expect is_all_settled(again) and again.is_visible("3 of 4 slots used, 0 changed")
}

test "picking another zone drops the changes in one step, and the choice is saved" {
  set_time_limit(120s)
  tab = open_zone("FIRE", visitors, host)
  tab.click("Take all 2 suggestions")
  tab.type("Incident zone", "COAST")
  expect tab.is_visible("3 of 4 slots used, 0 changed") and tab.count(css(".outdated")) == 0
  expect linked(tab) == "2 of 3" and tab.texts(css(".gaps h3")) == ["TAC 2"]
  expect tab.is_visible("Add in slot 3")
  tab.click("Undo")
  tab.reload()
  tab.click("Settle")
  expect tab.value("Incident zone") == "FIRE" and tab.is_visible("3 of 4 slots used, 2 changed")
  enter(tab, visitors_field, visitors.replace("FIRE", "WILD"))
  tab.click("Print")
  expect tab.has_text(css(".no-zone"), "Zone FIRE is no longer") and tab.count(css(".sheet")) == 0
  expect tab.value("Incident zone") == ""
  tab.type("Incident zone", "WILD")
  expect printed_slots(tab) == "1 TAC 2"
}

test "a new zone is filled from the host's list and the crew's emergency channels" {
  set_time_limit(120s)
  tab = open_job("Settle", visitors, host, slots: 4)
  enter(tab, zones_field, "3")
  tab.type("New zone's name", "GRANITE")
  tab.click("Start the zone")
  tab.click("Take all 3 suggestions")
  tab.click("Print")
  expect printed_slots(tab) == "1 TAC 1 2 TAC 2 4 GUARD"
  expect download(tab).lines()[1..].map(line => line.cut(',').0).join(" ")
    == "COAST COAST COAST FIRE GRANITE GRANITE GRANITE"
}

test "a channel can be given up for a ticked one's copy, which is locked until it's put back" {
  set_time_limit(120s)
  tab = open_zone("FIRE", "{zone_slot_head}\nCOAST,1,{crew}\nFIRE,1,{tac_2}", tac_1, slots: 1)
  tab.click("Lists")
  tab.click("Lock CREW")
  tab.click("Settle")
  expect tab.texts(css(".transfers button")) == ["Give up a channel", "Not needed"]
  tab.click("Choose a slot for the crew's CREW")
  tab.click(css("[role=menuitem]"))
  expect slots_of(tab) == ["CREW"] and tab.count(css("button.slot, .transfers, .strays")) == 0
  tab.click("Put slot 1 back to TAC 2")
  expect tab.texts(css(".transfers h3")) == ["CREW Emergency"]
}

const guard_at_home = "{zone_slot_head}\nCOAST,1,{guard},locked\nCOAST,2,{tac_1}\nFIRE,1,{crew}"

const guard_on_sheet =
  "The crew's emergency channels outside this zone: GUARD (in zone COAST, slot 1)"

const guard_on_card = "Emergency: GUARD (in zone COAST, slot 1)"

test "all isn't settled while the crew's emergency channel is left out" {
  set_time_limit(120s)
  tab = open_zone("FIRE", guard_at_home, tac_1)
  expect tab.texts(css(".transfers button")) == ["Add in slot 4", "Other slot", "Not needed"]
  tab.click("Add in slot 2")
  expect linked(tab) == "1 of 1" and not is_all_settled(tab)
  tab.click("Print")
  expect tab.has_text(
    css(".alert"),
    "still lacks 1 of its own emergency channels in this zone, and",
  )
  expect footnotes(tab) == [guard_on_sheet, guard_on_card]
  tab.click("Settle")
  tab.click("Add in slot 4")
  expect slots_of(tab) == ["CREW", "TAC 1", "Empty", "GUARD"] and is_all_settled(tab)
}

test "the crew's emergency channel gets the last slot, unless it's marked as not needed" {
  set_time_limit(120s)
  tab = open_zone("FIRE", guard_at_home, tac_1, slots: 2)
  expect tab.texts(css(".transfers button"))[0] == "Add in slot 2"
  expect tab.has_text(css(".gaps"), "No slot is left for it.")
  tab.click("Print")
  expect footnotes(tab) == [
    guard_on_sheet,
    "Still no two-way link: TAC 1 (in zone COAST, slot 2)",
    guard_on_card,
    "You can't talk on the host's: TAC 1 (in zone COAST, slot 2)",
  ]

  tab.click("Settle")
  tab.click("The crew's GUARD is not needed")
  tab.click("Take the suggestion")
  expect slots_of(tab) == ["CREW", "TAC 1"] and is_all_settled(tab)
  tab.click("Print")
  expect footnotes(tab) == [guard_on_sheet, guard_on_card] and tab.count(css(".alert")) == 0
  tab.click("Settle")
  tab.click("The crew's GUARD is needed after all")
  expect not is_all_settled(tab)
}

test "doing without the host's channel doesn't set aside the crew's own, however alike they are" {
  set_time_limit(120s)
  tab = open_zone("FIRE", guard_at_home, "{guard},locked")
  tab.click("GUARD is not needed")
  expect tab.texts(css(".transfers h3")) == ["GUARD Emergency"] and not is_all_settled(tab)
}

test "a zone whose name starts with Zone isn't called “Zone Zone” anywhere" {
  set_time_limit(120s)
  list = "{zone_slot_head}\nZONE 1,1,{tac_1}\nZONE 1,4,{guard},locked\nZone 2,1,{crew}"
  tab = open_zone("Zone 2", list, tac_1)
  expect tab.texts(css(".handset header p"))[0] == "Zone 2"
  expect tab.texts(css(".gaps .elsewhere")) == ["The crew has it in ZONE 1, slot 1."]
  tab.click("Print")
  expect tab.texts(css("header .zone")) == ["Zone 2", "Zone 2"]
  expect on_card(tab, "footer p") == [
    "Emergency: GUARD (in ZONE 1, slot 4)",
    "You can't talk on the host's: TAC 1 (in ZONE 1, slot 1)",
  ]

  enter(tab, visitors_field, list.replace("Zone 2", "Zone 3"))
  expect tab.texts(css(".no-zone p"))[0].starts_with("Zone 2 is no longer")
  enter(tab, zones_field, "3")
  tab.type("New zone's name", "zone 3")
  expect tab.is_visible("The list already has a Zone 3.")
  enter(tab, slots_field, "3")
  expect tab.has_text(css(".empty"), "The visitors' ZONE 1 goes up to slot 4")
}

test "a slot's form closes if another tab picks another zone" {
  set_time_limit(120s)
  first = open_zone("FIRE", visitors, host)
  second = open_at("Settle")
  first.click("Edit slot 1: TAC 2")
  expect first.is_visible("Save")
  second.type("Incident zone", "COAST")
  expect not first.is_visible("Save") and slots_of(first) == ["CREW", "TAC 1", "Empty", "GUARD"]
}

test "clicking and typing at random breaks nothing in a radio with zones, which fits a phone" {
  set_time_limit(120s)
  tab = open_zone("FIRE", "{visitors}\nSPARE,1", zoned_host)
  enter(tab, zones_field, "4")
  tab.resize(360, 740)
  for step in ["Lists", "Compare", "Print", "Settle"] {
    tab.click(step)
    expect not tab.overflows_horizontally(css("html"))
  }

  tab.run_random_steps(30)
}

// MAYDAY follows CREW, with this under Zone.
fn below_zone_a(cell: Str) -> Text { "{zone_head}\nA,{crew}\n{cell},{mayday},,locked" }

test "a mark under Zone is reported, so that a locked channel's slot isn't called empty" {
  set_time_limit(120s)
  tab = open_zone("A", below_zone_a(""), tac_1)
  expect tab.is_visible("Add in slot 3")
  for mark in ["''", "\u{3003}", "-"] {
    enter(tab, visitors_field, below_zone_a(mark))
    expect tab.has_text(css(".empty"), "1 line couldn't be read.") and slots_of(tab) == []
    tab.click("Lists")
    expect tab.texts(css(".problems li"))
      == ["Line 3: A zone's name needs a letter or a digit. Write the name out."]
  }
}

test "a zone can be named in any script, and the host's by a mark" {
  set_time_limit(120s)
  tab = open_job("Lists", below_zone_a("北"), "{zone_slot_head}\n-,1,{tac_1}", slots: 4)
  expect tab.count(css(".problems")) == 0
  expect tab.texts(css(".count"))
    == ["Read as 2 channels and 0 repeaters, in 2 zones", "Read as 1 channel and 0 repeaters"]
}

test "a new zone can't be named by a mark" {
  set_time_limit(120s)
  tab = open_zone("FIRE", visitors, host)
  enter(tab, zones_field, "3")
  expect tab.count(css(".zone-picker .danger:not(:empty)")) == 0
  for mark in ["''", "\u{3003}", "-"] {
    tab.type("New zone's name", mark)
    expect tab.is_disabled("Start the zone")
  }

  tab.type("New zone's name", "北")
  expect not tab.is_disabled("Start the zone")
}
