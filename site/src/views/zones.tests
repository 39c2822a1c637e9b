import test_tabs { BrowserTab, css }
import ./helpers { crew, on_card, open_job, tac }

with test_tabs

const head = "Zone,Slot,Name,RX,RX tone,TX,TX tone,Kind"
const tac_2 = "TAC 2,168.2,,168.2"
const guard = "GUARD,168.625,,168.625,110.9,locked"

fn linked(tab: BrowserTab) -> Text { tab.texts(css(".totals strong"))[0] }

fn download(tab: BrowserTab) -> Text {
  tab.click("Download the finished list")
  tab.downloads()[0].text().replace("\u{feff}", "")
}

const zoned_host = """
  {head}
  1,1,{tac}
  1,16,AIR GUARD,168.625,,168.625,110.9
  2,1,{tac_2}
  2,16,AIR {guard}
  """

test "a channel in two of the host's zones counts once, and is locked if either is" {
  set_time_limit(120s)
  tab = open_job("Settle", crew, zoned_host, slots: 4)
  expect linked(tab) == "0 of 3" and not tab.is_visible("Incident zone")
  tab.click("Take all 3 suggestions")
  tab.click("Print")
  expect on_card(tab, "li")[1] == "2 AIR GUARD Host's AIR GUARD"
  expect download(tab).lines() == [
    "Slot,Name,RX,RX tone,TX,TX tone,Kind,Use",
    "1,CREW,163.7125,none,163.7125,none,,",
    "2,AIR GUARD,168.6250,none,168.6250,110.9,locked,",
    "3,TAC 1,168.0500,none,168.0500,none,,",
    "4,TAC 2,168.2000,none,168.2000,none,,",
  ]
}

test "two of the host's channels with one number are counted, traced and copied apart" {
  set_time_limit(120s)
  tab = open_job("Compare", tac_2, zoned_host, slots: 4)
  expect linked(tab) == "1 of 3" and tab.texts(css(".side-host .two-way .name")) == ["TAC 2"]
  expect tab.attribute(css(".wire .line"), "d") == "M 0 20 H 12 C 100 20 100 100 188 100 H 200"
  tab.click(css(".side-host .name", text: "TAC 1"))
  expect tab.texts(css(".jack[aria-pressed=true] .name")) == ["TAC 2", "TAC 1"]
  tab.type("Host's channel", "1 · TAC 2")
  expect tab.texts(css(".direction h3 strong")) == ["heard", "heard"]
  tab.click("Settle")
  tab.click("Edit slot 2: empty")
  tab.type("Copy from the host", "TAC 2")
  expect tab.value("RX (MHz)") == "168.2000"
}
