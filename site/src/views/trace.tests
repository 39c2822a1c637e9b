import test_tabs { BrowserTab, css, open_tab }

with test_tabs

fn pick(tab: BrowserTab, side: Str, name: Str) {
  tab.click(css(".jacks.side-{side} .name", text: name))
}

test "the example opens on a one-way link, traced hop by hop" {
  tab = open_tab("/")
  expect tab.texts(css(".direction h3"))
    == ["The visitors call the host: not heard", "The host calls the visitors: heard"]
  expect tab.texts(css(".station strong"))
    == ["FED CMD 2", "Owl Ridge", "CMD NORTH", "CMD NORTH", "Owl Ridge", "FED CMD 2"]
  expect tab.texts(css(".station small")) == [
    "TX 168.1000 tone 100.0",
    "RX 168.1000 tone 123.0",
    "RX 170.4500 tone 103.5",
    "TX 168.1000 tone 123.0",
    "RX 168.1000 tone 123.0",
    "TX 170.4500 tone 103.5",
    "RX 170.4500 no tone",
  ]
  expect tab.texts(css(".hop-fails strong")) == ["Owl Ridge"]
  expect tab.texts(css(".direction p")) == [
    "Owl Ridge opens only for tone 123.0, but the sender sends tone 100.0.",
    "Relayed by Owl Ridge.",
  ]
}

test "picking a channel again goes through its pairs" {
  tab = open_tab("/")
  pick(tab, "visitors", "TAC 3")
  expect tab.texts(css(".jack[aria-pressed=true] .name")) == ["TAC 3", "TAC 2"]
  expect tab.texts(css(".direction h3 strong")) == ["heard", "heard"]
  pick(tab, "visitors", "TAC 3")
  expect tab.texts(css(".jack[aria-pressed=true] .name")) == ["TAC 3", "TAC 3"]
  expect tab.texts(css(".direction h3 strong")) == ["not heard", "not heard"]
}

test "any two channels can be traced" {
  tab = open_tab("/")
  pick(tab, "host", "STAGING")
  tab.type("Visitors' channel", "12")
  expect tab.texts(css(".direction p")) == [
    "This channel only receives, so nothing is sent.",
    "The frequencies are 550.0 kHz apart, and no repeater carries it across.",
  ]
}
