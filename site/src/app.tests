import json
import test_tabs { css, open_tab }
import ./rules/air { Receiver, Repeater, Signal, Tuning }
import ./rules/channel { Channel }
import ./rules/job { Agency, Job, Plan }
import ./rules/radio { Change }
import ./rules/samples { coast_and_fire, zoned_host }
import ./views/helpers { enter, host_field, on_card, open_job, open_zone, slots_of, zones_field }

with test_tabs

test "the example in README.md runs as it's shown" {
  visitors = """
    Name,   RX,       RX tone, TX,       TX tone, Kind
    TAC 1,  168.0500, ,        168.0500
    BLUE,   168.2000, ,        168.2000
    MAYDAY, 153.8300, ,        153.8300, ,        locked
    """
  host = """
    Name,      RX,       RX tone, TX,       TX tone, Kind,     Use
    TAC 1,     168.0500, 110.9,   168.0500, 110.9,   ,         Division A
    TAC 2,     168.2000, ,        168.2000, ,        ,         Division B
    COMMAND,   170.9750, ,        168.7000, 110.9,   ,         Incident command
    Bald Peak, 168.7000, 110.9,   170.9750, ,        repeater
    """
  tab = open_job("Compare the lists", visitors, host)
  expect tab.texts(css(".totals li")) == [
    "1 of 3 host channels work both ways",
    "1 link works only one way",
    "1 matching name can't talk",
  ]

  tab.click("Settle the mismatches")
  tab.click("Take all 2 suggestions")
  tab.click("See the printouts")
  expect tab.texts(css(".sheet h3"))[0] == "Change 2 slots in each radio"
  expect tab.texts(css(".changes tbody tr")) == [
    "1 Retune TAC 1 168.0500 110.9 168.0500 110.9 TAC 1, RX 168.0500 / none, TX 168.0500 / none",
    "4 Add COMMAND 170.9750 none 168.7000 110.9 Empty",
  ]
  expect on_card(tab, ":is(li, footer p)") == [
    "1 TAC 1 Division A Host's TAC 1",
    "2 BLUE Division B Host's TAC 2",
    "3 MAYDAY Crew only",
    "4 COMMAND Incident command Host's COMMAND",
    "Emergency: 3 MAYDAY (crew only)",
  ]
}

test "every step fits a phone" {
  tab = open_tab("/")
  tab.resize(360, 740)
  tab.click("Settle")
  tab.click("Add in slot 15")
  for step in ["Lists", "Compare", "Settle", "Print"] {
    tab.click(step)
    expect not tab.overflows_horizontally(css("html"))
  }
}

test "a saved job that can't be read is reported" {
  tab = open_tab("/")
  tab.store(:local, "fire-radio-job", `{"slot_count": 0}`)
  tab.reload()
  expect tab.has_text(css(".alert"), "The job that was saved in this browser can't be read")
}

test "a saved job that was tampered with can't displace a locked channel or add a slot" {
  sos = `{"name":"SOS","tuning":{"rx":{"frequency":153000000}},"is_locked":true}`
  other = `{"name":"OTHER","tuning":{"rx":{"frequency":155000000}}}`
  changes = [
    `{"slot":1,"before":OLD,"after":NEW}`,
    `{"slot":2,"after":NEW}`,
    `{"slot":3,"after":NEW}`,
  ]
  saved = `{"visitors":{"list":"SOS,153,,,,locked"},"host":{"list":"A,155"},"slot_count":2,"plan":{"changes":[ALL]}}`
  tab = open_tab("/")
  tab.store(
    :local,
    "fire-radio-job",
    saved.replace("ALL", changes.join(",").replace("OLD", sos).replace("NEW", other)),
  )
  tab.click("Settle")
  expect slots_of(tab) == ["SOS", "OTHER"]
}

test "Undo doesn't erase another tab's decision, and a form closes if that tab locks its slot" {
  (first, second) = (open_tab("/"), open_tab("/"))
  first.click("Settle")
  second.click("Settle")
  first.click("Reprogram slot 4")
  first.click("Edit slot 15: empty")
  expect first.is_visible("Save")
  second.click("Add in slot 15")
  expect not first.is_visible("Save")
  expect first.is_visible("15 of 16 slots used, 2 changed") and first.is_disabled("Undo")
}

test "clicking and typing at random breaks nothing" {
  set_time_limit(120s)  // It takes thirty random steps, on the large example.
  tab = open_tab("/")
  tab.click(each("Lists", "Compare", "Settle"))
  tab.run_random_steps(30)
}

test "clicking and typing at random breaks nothing in a radio with zones, which fits a phone" {
  set_time_limit(120s)  // It takes thirty random steps, after laying out each screen.
  tab = open_zone("FIRE", "{coast_and_fire}\nSPARE,1", zoned_host)
  enter(tab, zones_field, "4")
  tab.resize(360, 740)
  for step in ["Lists", "Compare", "Print", "Settle"] {
    tab.click(step)
    expect not tab.overflows_horizontally(css("html"))
  }

  tab.run_random_steps(30)
}

test "a saved job that has a tone which isn't standard still opens" {
  rx = Receiver { frequency: 156_000_000, tone: :ctcss(1100) }
  tx = Signal { frequency: 156_000_000, tone: :ctcss(1100) }
  odd = Channel { name: "ODD", tuning: Tuning { rx, tx } }
  saved = Job {
    visitors: Agency { list: "A, 155, , 155" },
    host: Agency { list: "ODD, 156, 110.0, 156, 110.0" },
    plan: Plan {
      changes: [Change { slot: 2, before: none, after: odd }],
      not_needed: [odd],
      assumed: [Repeater { name: "Peak", input: rx, output: tx }],
    },
  }

  tab = open_tab("/")
  tab.store(:local, "fire-radio-job", json.encode(saved))
  tab.reload()
  tab.click("Lists")
  expect tab.has_text(css(".side-host .problems"), "“110.0” isn't a standard tone.")
  tab.type(host_field, "ODD, 156, 110.9, 156, 110.9")
  tab.click("Print")
  expect tab.texts(css(".changes tbody tr")) == ["2 Add ODD 156.0000 110.0 156.0000 110.0 Empty"]
  tab.click("Settle")
  expect tab.is_visible("Reprogram slot 2")
}
