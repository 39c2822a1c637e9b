// Taking a change or a whole move back, by its button or by an edit under Lists.
import test_tabs { BrowserTab, css }
import ../rules/samples { a_and_sos, crew, slot_head, tac_1, tac_2, tac_3, toned_b }
import ./helpers {
  enter, match_numbers, open_job, open_lists, printed_slots, slots_field, slots_of, to_do,
  visitors_field,
}

with test_tabs

test "a change can be put back, undone and redone" {
  tab = open_job("Settle", a_and_sos, toned_b, slots: 3)
  tab.click("Edit slot 1: A")
  tab.click("Empty the slot")
  tab.click("Put slot 1 back to A")
  expect slots_of(tab) == ["A", "SOS", "Empty"]
  tab.click("Undo")
  expect slots_of(tab) == ["Empty", "SOS", "Empty"]
  tab.click("Undo")
  expect slots_of(tab) == ["A", "SOS", "Empty"] and tab.is_disabled("Undo")
  tab.click("Redo")
  expect slots_of(tab) == ["Empty", "SOS", "Empty"]
}

// Takes the suggestion, and then matches the host's numbers.
fn open_matched(visitors: [Str], host: [Str]) -> BrowserTab {
  tab = open_lists(visitors, host)
  tab.click("Take the suggestion")
  tab.click(match_numbers)
  tab
}

test "a line that's added where a channel had moved to sends it back, and those it displaces" {
  tab = open_matched([crew, tac_2], [tac_2, tac_1])
  expect slots_of(tab) == ["TAC 2", "TAC 1", "CREW", "Empty"]
  enter(tab, visitors_field, "{crew}\n{tac_2}\nWEATHER,162.55")
  expect slots_of(tab) == ["CREW", "TAC 2", "WEATHER", "Empty"]
  expect tab.has_text(css(".outdated"), "planned for slot 1, slot 2, slot 3 is left out.")
  expect tab.texts(css(".gaps h3")) == ["TAC 1"] and tab.is_visible("Add in slot 4")
}

test "taking away the slot that a channel had moved to sends it back, and those it displaces" {
  tab = open_matched([crew, tac_2], [tac_2, tac_1])
  enter(tab, slots_field, "2")
  expect slots_of(tab) == ["CREW", "TAC 2"]
  expect tab.has_text(css(".outdated"), "planned for slot 1, slot 2, slot 3 is left out.")
  expect tab.texts(css(".gaps h3")) == ["TAC 1"]
    and tab.has_text(css(".gaps"), "No slot is left for it.")
}

// Slots 1 and 3 have changed places, and TAC 3 is new.
fn open_swapped() -> BrowserTab {
  tab = open_matched([crew, tac_2, tac_1], [slot_head, "1,{tac_1}", "2,{tac_2}", "4,{tac_3}"])
  expect slots_of(tab) == ["TAC 1", "TAC 2", "CREW", "TAC 3"]
  tab
}

fn expect_just_the_swap_gone(tab: BrowserTab) {
  expect slots_of(tab) == ["CREW", "TAC 2", "TAC 1", "TAC 3"]
  tab.reload()
  tab.click("Print")
  expect printed_slots(tab) == "1 CREW 2 TAC 2 3 TAC 1 4 TAC 3" and to_do(tab) == "4 Add"
}

test "a note or a tick on a moved channel takes back its whole move, and nothing else" {
  tab = open_swapped()
  tab.click("Lists")
  if each(true, false) {
    tab.click("Lock TAC 1")
  } else {
    tab.type(visitors_field, "{crew}\n{tac_2}\n{tac_1},,,Division A")
  }

  tab.click("Settle")
  expect tab.has_text(css(".outdated"), "planned for slot 1, slot 3 is left out.")
  expect_just_the_swap_gone(tab)
}

test "putting back either slot of a swap takes back just the swap, in one step for Undo" {
  tab = open_swapped()
  tab.click(each("Put slot 3 back to TAC 1", "Put slot 1 back to CREW"))
  tab.click("Undo")
  expect slots_of(tab) == ["TAC 1", "TAC 2", "CREW", "TAC 3"]
  tab.click("Redo")
  expect_just_the_swap_gone(tab)
}
