// How the page reads each list's Zone column.
import test_tabs { css }
import ../rules/samples {
  cmd, crew, mayday, peak, slot_head, tac_1, tac_2, zone_head, zone_slot_head, zoned_host,
}
import ./helpers { download, enter, linked, on_card, open_job, open_zone, slots_of, visitors_field }

with test_tabs

test "each channel is shown with its zone, and a tick locks its name in every zone" {
  tab = open_job("Lists", "Zone,Name,RX,TX\nCoast,A,155\n,B,156\nFire,a,157", tac_1)
  expect tab.texts(css(".side-visitors td:nth-child(-n+3)"))
    == ["Coast", "1", "A", "Coast", "2", "B", "Fire", "1", "a"]
  expect tab.is_visible("Read as 3 channels and 0 repeaters, in 2 zones")
  tab.click("Lock A")
  expect tab.is_checked("Lock a") and not tab.is_checked("Lock B")
}

test "a channel in two of the host's zones counts once, and is locked if either is" {
  tab = open_job("Settle", crew, zoned_host, slots: 4)
  expect linked(tab) == "0 of 3" and not tab.is_visible("Incident zone")
  tab.click("Take all 3 suggestions")
  tab.click("Print")
  expect on_card(tab, "li")[1] == "2 AIR GUARD Host's AIR GUARD"
  expect download(tab).lines() == [
    "{slot_head},Use",
    "1,CREW,163.7125,none,163.7125,none,,",
    "2,AIR GUARD,168.6250,none,168.6250,110.9,locked,",
    "3,TAC 1,168.0500,none,168.0500,none,,",
    "4,TAC 2,168.2000,none,168.2000,none,,",
  ]
}

test "two of the host's channels with one number are counted, traced and copied apart" {
  tab = open_job("Compare", tac_2, zoned_host, slots: 4)
  expect linked(tab) == "1 of 3" and tab.texts(css(".side-host .two-way .name")) == ["TAC 2"]
  expect tab.attribute(css(".wire .line"), "d") == "M 0 20 H 12 C 100 20 100 100 188 100 H 200"
  tab.click(css(".side-host .name", text: "TAC 1"))
  expect tab.texts(css(".jack[aria-pressed=true] .name")) == ["TAC 2", "TAC 1"]
  tab.type("Host's channel", "1 · TAC 2")
  expect tab.texts(css(".direction h3 strong")) == ["heard", "heard"]
  tab.click("Settle")
  tab.click("Edit slot 2: empty")
  tab.type("Copy from the host", "TAC 2")
  expect tab.value("RX (MHz)") == "168.2000"
}

// MAYDAY follows CREW, with this under Zone.
fn below_zone_a(cell: Str) -> Text { "{zone_head}\nA,{crew}\n{cell},{mayday},,locked" }

test "a mark under Zone is reported, so that a locked channel's slot isn't called empty" {
  tab = open_zone("A", below_zone_a(""), tac_1)
  expect tab.is_visible("Add in slot 3")
  for mark in ["''", "\u{3003}", "-"] {
    enter(tab, visitors_field, below_zone_a(mark))
    expect tab.has_text(css(".empty"), "1 line couldn't be read.") and slots_of(tab) == []
    tab.click("Lists")
    expect tab.texts(css(".problems li"))
      == ["Line 3: A zone's name needs a letter or a digit. Write the name out."]
  }
}

test "a zone can be named in any script, and the host's by a mark" {
  tab = open_job("Lists", below_zone_a("北"), "{zone_slot_head}\n-,1,{tac_1}", slots: 4)
  expect tab.count(css(".problems")) == 0
  expect tab.texts(css(".count"))
    == ["Read as 2 channels and 0 repeaters, in 2 zones", "Read as 1 channel and 0 repeaters"]
}

test "a line with a fault under Zone is reported once, for the first thing that's wrong with it" {
  visitors = """
    {zone_head}
    ,{tac_1}
    -,CREW,16x,,163.7125
    ”,{tac_2}
    110.9,{mayday}
    -,{cmd}
    -,{peak}
    """
  tab = open_job("Lists", visitors, "{zone_head}\n-,{tac_1}\n”,{tac_2}", slots: 4)
  expect tab.texts(css(".side-visitors .problems li")) == [
    "Line 2: This channel is above the first zone. Say which zone it's in.",
    "Line 3: RX “16x” isn't a frequency in MHz, such as 168.0500.",
    "Line 4: A ditto mark can't name a zone. Write the name out.",
    "Line 5: “110.9” looks like a tone or a lock, but it's under “Zone”. Move it, or reword it.",
    "Line 6: A zone's name needs a letter or a digit. Write the name out.",
  ]
  expect tab.texts(css(".side-host .problems li"))
    == ["Line 3: A ditto mark can't name a zone. Write the name out."]
}
