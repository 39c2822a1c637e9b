import json
import test_tabs { BrowserTab, css, open_tab }
import ../rules/job { Agency, Job }
import ./helpers { download, host_field, on_card, open_job, visitors_field }

with test_tabs

const visitors = """
  OLD, 155.1, , 155.1
  TAC, 151, , 151, , locked, Mayday
  LOCAL, 157, , 157
  """

const host = """
  FIRE, 155.1, 100, 155.1, 100, , Division A
  TAC, 152.00625, D023, 152.00625, D023, locked, Medevac
  CMD, 157, , 157, , , Command
  EXTRA, 158, , 158
  """

fn settled() -> BrowserTab {
  tab = open_job("Settle", visitors, host, slots: 4)
  tab.click("Take all 2 suggestions")
  tab.click("Print")
  tab
}

test "the reprogramming list has what to enter, what was there, and what's left over" {
  tab = settled()
  expect tab.texts(css(".changes tbody tr")) == [
    "1 Replace FIRE 155.1000 100.0 155.1000 100.0 OLD, RX 155.1000 / none, TX 155.1000 / none",
    "4 Add TAC 152.00625 D023N 152.00625 D023N Empty",
  ]
  expect tab.texts(css(".finished tbody tr")) == [
    "1 FIRE 155.1000 100.0 155.1000 100.0 Changed",
    "2 TAC 151.0000 none 151.0000 none Locked",
    "3 LOCAL 157.0000 none 157.0000 none",
    "4 TAC 152.00625 D023N 152.00625 D023N Changed, Locked",
  ]
  expect tab.texts(css(".sheet h3"))
    == ["Change 2 slots in each radio", "Then check the finished list, which uses 4 of 4 slots"]
  expect tab.texts(css(".notes li"))[0] == "Still no two-way link: EXTRA"
}

test "the card gives the host's name for each slot, and warns of one that only sounds right" {
  tab = settled()
  expect on_card(tab, "li") == [
    "1 FIRE Division A Host's FIRE",
    "2 TAC Mayday Crew only This doesn't reach the host's TAC.",
    "3 LOCAL Command Host's CMD",
    "4 TAC Medevac Host's TAC",
  ]
  expect on_card(tab, "footer p")
    == ["Emergency: 2 TAC (crew only) · 4 TAC", "You can't talk on the host's: EXTRA"]
}

test "both printouts own up to what was assumed or left out" {
  tab = open_job(
    "Settle",
    "A, 170, , 168",
    "CMD, 170, , 168\nX, 151, , 151\nPeak, 160, , 161, , repeater",
  )
  tab.click("Assume a repeater for CMD")
  tab.click("X is not needed")
  tab.click("Compare")
  tab.click("Peak is on the air")
  tab.click("Print")
  expect tab.texts(css(".notes li"))[..3] == [
    "Left out as not needed: X",
    "Assumed, so confirm with the host: CMD repeater",
    "Taken to be off the air: Peak",
  ]
  expect on_card(tab, "footer p")
    == ["You can't talk on the host's: X", "Not confirmed: CMD repeater"]
}

test "the download is the finished list" {
  tab = settled()
  expect download(tab).lines()[1..] == [
    "1,FIRE,155.1000,100.0,155.1000,100.0,,Division A",
    "2,TAC,151.0000,none,151.0000,none,locked,Mayday",
    "3,LOCAL,157.0000,none,157.0000,none,,",
    "4,TAC,152.00625,D023N,152.00625,D023N,locked,Medevac",
  ]
}

test "paper gets the list and as many cards as were asked for, and none of the controls" {
  tab = settled()
  tab.type("Cards to print", "4")
  expect tab.texts(css("h2")) == ["Reprogramming list", "Crew radio card"]
  expect tab.is_visible("Print the list and cards") and tab.is_visible("Start a new job")
  tab.set_printing(true)
  expect tab.texts(css("h2")) == ["Reprogramming list"] + List<Text>.filled(4, "Crew radio card")
  expect not tab.is_visible("Print the list and cards") and not tab.is_visible("Start a new job")
}

test "the printouts say whose they are, and each setting is under its own heading" {
  tab = open_job("Lists", "A, 170, 100, 168, 123", "B, 155, , 155")
  tab.type("Incident", "Oak Fire")
  tab.type("Visiting crew", "Engine 7")
  tab.click("Print")
  expect tab.texts(css(".sheet header p")) == ["Oak Fire · Engine 7 with Host"]
  expect on_card(tab, "header p") == ["Oak Fire · Engine 7 with Host"]
  expect tab.texts(css(".finished thead th"))
    == ["Slot", "Name", "RX", "RX tone", "TX", "TX tone", "Note"]
  expect tab.texts(css(".finished td")) == ["1", "A", "170.0000", "100.0", "168.0000", "123.0", ""]
}

test "a locked channel's slot isn't offered when the slots are under “Slot number”" {
  list = "Slot number,Name,RX,RX tone,TX,TX tone,Kind\n1,CREW,163.7125,,163.7125\n"
    + "3,GUARD,168.625,,168.625,110.9,locked"
  tab = open_job("Settle", list, "TAC 1,168.05,,168.05", slots: 3)
  tab.click("Take the suggestion")
  tab.click("Print")
  expect tab.texts(css(".changes tbody tr")) == ["2 Add TAC 1 168.0500 none 168.0500 none Empty"]
}

test "both printouts name every host channel that the crew can't talk on, whatever the reason" {
  hosts = """
    OK, 155, , 155
    DEAF, 155, 100, 155, 100
    RELAYED, 170, , 168
    SPARE, 158, , 158
    WX, 162.55
    """
  tab = open_job("Settle", "A, 155, , 155", hosts, slots: 1)
  tab.click("SPARE is not needed")
  expect tab.texts(css(".listen-only"))
    == ["Nobody can talk on WX, since the host's list gives no TX."]
  tab.click("Print")
  expect tab.texts(css(".notes li"))[..3] == [
    "Still no two-way link: DEAF, RELAYED",
    "Left out as not needed: SPARE",
    "The host only listens on: WX",
  ]
  expect on_card(tab, ".missing") == ["You can't talk on the host's: DEAF, RELAYED, SPARE, WX"]
  expect tab.has_text(css(".alert"), "The crew still can't talk on 2 host channels, and both")
}

test "a lock that's ticked on the page keeps its slot, and is printed and downloaded" {
  tab = open_job(
    "Lists",
    "GUARD, 168.625, , 168.625\nA, 151",
    "GUARD, 168.625, 110.9, 168.625, 110.9",
  )
  tab.click("Lock GUARD")
  tab.click("Settle")
  tab.click("Take the suggestion")
  tab.click("Print")
  expect tab.texts(css(".finished tbody tr")) == [
    "1 GUARD 168.6250 none 168.6250 none Locked",
    "2 A 151.0000 none none none",
    "3 GUARD 168.6250 110.9 168.6250 110.9 Changed",
  ]
  expect download(tab).lines()[1] == "1,GUARD,168.6250,none,168.6250,none,locked,"
}

test "the download can be pasted back as the same radio" {
  set_time_limit(120s)  // It goes through two jobs.
  tab = settled()
  file = download(tab)
  again = open_tab("/", browser: "other")
  again.click("Paste my own lists")
  again.type(visitors_field, file)
  again.type(host_field, host)
  again.click("Print")
  expect again.texts(css(".finished tbody tr")) == [
    "1 FIRE 155.1000 100.0 155.1000 100.0",
    "2 TAC 151.0000 none 151.0000 none Locked",
    "3 LOCAL 157.0000 none 157.0000 none",
    "4 TAC 152.00625 D023N 152.00625 D023N Locked",
  ]
}

test "a long name doesn't push the sheet's settings off the paper" {
  tab = open_job("Settle", "A, 155, , 155", "")
  tab.click("Go to the lists")
  name = "Sierra National Forest Command Net North via Shuteye Peak (Tone 4)"
  tab.paste(host_field, "{name}, 156.00625, D023, 156.00625, D023")
  tab.click("Settle")
  tab.click("Take the suggestion")
  tab.click("Print")

  // This is the width of A4 inside its margins.
  tab.resize(697, 1000)
  tab.set_printing(true)
  expect tab.has_text(css(".changes"), name) and not tab.overflows_horizontally(css("html"))
}

test "both printouts fit the paper, however long each thing that was typed is" {
  long = each("Shuteye Peak ", "SHUTEYE_PEAK_").repeat(12)
  job = Job {
    incident: long,
    visitors: Agency {
      name: long,
      list: "{long}1, 155, , 155, , , {long}\n{long}4, 151, , 151, , locked",
    },
    host: Agency { name: long, list: "{long}2, 155, 100, 155, 100, , {long}\n{long}3, 170, , 168" },
  }

  tab = open_tab("/")
  tab.store(:local, "fire-radio-job", json.encode(job))
  tab.click("Settle")
  tab.click("Take the suggestion")
  tab.click("Print")
  tab.resize(697, 1000)
  tab.set_printing(true)
  expect tab.count(css(".changes tbody tr")) == 1
  expect not tab.overflows_horizontally(css("html, .sheet, .crew-card"))
}
