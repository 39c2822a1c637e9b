import test_tabs
import ../rules/samples { cmd, crew, owl, peak }
import ./helpers { on_card, open_job }

with test_tabs

const north = "CMD N,170.975,,168.7,110.9,,North flank"
const south = "CMD S,170.975,,168.7,123.0,,South flank"

fn uses(visitors: [Str], host: [Str]) -> List<Text> {
  on_card(open_job("Print", visitors.join("\n"), host.join("\n"), slots: 4), ".purpose")
}

test "of two channels that differ only by tone, each has its own use" {
  expect uses([south, north], [north, south, peak, owl]) == ["South flank", "North flank"]
}

test "a slot gets the use that goes with its settings, whatever it's called" {
  expect uses(["BLUE,170.975,,168.7,123.0"], [north, south, peak, owl]) == ["South flank"]
}

test "a copy of the host's channel keeps that channel's use" {
  host =
    "SUPPLY,155.34,,155.34,156.7,,Food orders\nMEDICAL,155.34,156.7,155.34,156.7,locked,Medevac"
  tab = open_job("Settle", crew, host, slots: 4)
  tab.click("Take the suggestion")
  tab.click("Print")
  expect on_card(tab, "li")[1] == "2 MEDICAL Medevac Host's SUPPLY, MEDICAL"
}

test "a slot keeps its own use if the host's channel has none" {
  direct = "DIR,170.975,,170.975,,,Only if the repeater is down"
  expect uses(["{cmd},,Our command"], [direct, cmd, peak]) == ["Our command"]
}

test "a slot that talks with only one channel gets its use, though their tones differ" {
  expect uses(["TAC 1,168.05,,168.05,110.9,,Home net"], ["TAC 1,168.05,,168.05,,,Division A"])
    == ["Division A"]
}
