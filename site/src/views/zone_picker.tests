// Picking the incident zone, and starting a new one.
import test_tabs { css }
import ../rules/samples { cmd, coast_and_fire, crew, tac_1, tacs_and_guard, zone_slot_head }
import ./helpers {
  enter, is_all_settled, linked, open_at, open_job, open_zone, printed_slots, slots_of,
  visitors_field, zones_field,
}

with test_tabs

test "nothing is compared, settled or printed until one of several zones is picked" {
  tab = open_job("Lists", coast_and_fire, tacs_and_guard, slots: 4)
  expect tab.count(css(".problems")) == 0
  for step in ["Print", "Settle", "Compare"] {
    tab.click(step)
    expect tab.count(css(".no-zone")) == 1 and tab.count(css(".totals, .sheet")) == 0
  }

  tab.type("Incident zone", "FIRE")
  expect linked(tab) == "1 of 3" and tab.texts(css(".jacks.side-visitors .name")) == ["TAC 2"]
}

test "a lone zone is picked automatically, and keeps its plan when it's picked from two" {
  tab = open_job("Settle", "{zone_slot_head}\nA,1,{crew}", tac_1, slots: 2)
  tab.click("Add in slot 2")
  enter(tab, visitors_field, "{zone_slot_head}\nA,1,{crew}\nB,1")
  expect tab.count(css(".no-zone")) == 1
  tab.type("Incident zone", "A")
  expect slots_of(tab) == ["CREW", "TAC 1"]
  tab.click("Undo")
  expect tab.value("Incident zone") == "" and tab.count(css(".no-zone")) == 1
  tab.click("Redo")
  expect slots_of(tab) == ["CREW", "TAC 1"]
}

test "an empty zone can be picked and compared" {
  tab = open_zone("B", "{zone_slot_head}\nA,1,{crew}\nB,1", tac_1, slots: 2)
  expect slots_of(tab) == ["Empty", "Empty"] and tab.is_visible("Add in slot 1")
  tab.click("Compare")
  tab.click(css(".side-host .jack"))
  expect linked(tab) == "0 of 1"
}

test "picking another zone drops the changes in one step, and the choice is saved" {
  set_time_limit(120s)  // It edits the lists, reloads and prints.
  tab = open_zone("FIRE", coast_and_fire, tacs_and_guard)
  tab.click("Take all 2 suggestions")
  tab.type("Incident zone", "COAST")
  expect tab.is_visible("3 of 4 slots used, 0 changed") and tab.count(css(".outdated")) == 0
  expect linked(tab) == "2 of 3" and tab.texts(css(".gaps h3")) == ["TAC 2"]
  expect tab.is_visible("Add in slot 3")
  tab.click("Undo")
  tab.reload()
  tab.click("Settle")
  expect tab.value("Incident zone") == "FIRE" and tab.is_visible("3 of 4 slots used, 2 changed")
  enter(tab, visitors_field, coast_and_fire.replace("FIRE", "WILD"))
  tab.click("Print")
  expect tab.has_text(css(".no-zone"), "Zone FIRE is no longer") and tab.count(css(".sheet")) == 0
  expect tab.value("Incident zone") == ""
  tab.type("Incident zone", "WILD")
  expect printed_slots(tab) == "1 TAC 2"
}

test "“Not needed” marks and assumed repeaters stay when another zone is picked" {
  tab = open_zone("A", "{zone_slot_head}\nA,1,{crew}\nB,1,{cmd}", "{cmd}\n{tac_1}")
  tab.click("Assume a repeater for CMD")
  tab.click("TAC 1 is not needed")
  tab.type("Incident zone", "B")
  expect is_all_settled(tab) and linked(tab) == "1 of 2"
}

test "a slot's form closes if another tab picks another zone" {
  set_time_limit(120s)  // It draws each step in two tabs.
  first = open_zone("FIRE", coast_and_fire, tacs_and_guard)
  second = open_at("Settle")
  first.click("Edit slot 1: TAC 2")
  expect first.is_visible("Save")
  second.type("Incident zone", "COAST")
  expect not first.is_visible("Save") and slots_of(first) == ["CREW", "TAC 1", "Empty", "GUARD"]
}

test "a job that was saved before zones keeps its plan, unless its list has several" {
  saved = `{"visitors":{"list":"Zone,Name,RX,TX\nA,X,151\nSECOND,Y,152"},"host":{"list":"NEW,155"},"slot_count":3,`
    + `"plan":{"changes":[{"slot":3,"after":{"name":"NEW","tuning":{"rx":{"frequency":155000000}}}}]}}`
  tab = open_at("Settle")
  tab.store(:local, "fire-radio-job", saved.replace("SECOND", "A"))
  expect slots_of(tab) == ["X", "Y", "NEW"]
  tab.store(:local, "fire-radio-job", saved.replace("SECOND", "B"))
  expect tab.count(css(".no-zone")) == 1
  tab.type("Incident zone", "A")
  expect slots_of(tab) == ["X", "Empty", "Empty"] and tab.count(css(".outdated")) == 0
}

test "a new zone needs room and a name of its own, and too many zones stop the planning" {
  set_time_limit(120s)  // It goes back to Lists many times.
  tab = open_zone("FIRE", coast_and_fire, tacs_and_guard)
  expect not tab.is_visible("Start the zone")
  enter(tab, zones_field, "2")
  expect not tab.is_visible("Start the zone") and linked(tab) == "1 of 3"
  enter(tab, zones_field, "1")
  expect tab.has_text(css(".empty"), "2 zones (COAST, FIRE), but the visitors' radios hold only 1.")

  enter(tab, zones_field, "3")
  for name in [" ", "110.9", "coast"] {
    tab.type("New zone's name", name)
    expect tab.is_disabled("Start the zone")
  }

  expect tab.is_visible("The list already has a zone COAST.")
  tab.type("New zone's name", " GRANITE")
  tab.click("Start the zone")
  expect tab.value("Incident zone") == "GRANITE" and tab.is_visible("0 of 4 slots used, 0 changed")
  enter(tab, zones_field, "")
  expect tab.has_text(
    css(".empty"),
    "(COAST, FIRE, GRANITE), but the visitors' radios hold only 2.",
  )
}

test "a new zone can't be named by a mark" {
  tab = open_zone("FIRE", coast_and_fire, tacs_and_guard)
  enter(tab, zones_field, "3")
  expect tab.count(css(".zone-picker .danger:not(:empty)")) == 0
  for mark in ["''", "\u{3003}", "-"] {
    tab.type("New zone's name", mark)
    expect tab.is_disabled("Start the zone")
  }

  tab.type("New zone's name", "北")
  expect not tab.is_disabled("Start the zone")
}
