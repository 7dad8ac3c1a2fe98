// A saved inspection that can't be read may be a day's work.
import test_tabs { BrowserTab, css, open_tab }
import ../helpers { totals, type_place }

with test_tabs

fn add_finding(tab: BrowserTab) {
  type_place(tab, "12+00", "5")
  tab.click("Add finding")
}

// Downloads each text that the page offers.
fn offered(tab: BrowserTab) -> List<Text> {
  before = tab.downloads().size
  for number in 1..=tab.count(css(".unreadable li")) { tab.click("Download text {number}") }
  tab.downloads()[before..].map(it => it.text())
}

fn discard(tab: BrowserTab, number: Int) {
  tab.click("Discard text {number}")
  tab.click("Discard it")
}

test "an unreadable inspection is offered through changes and reloads, until it's discarded" {
  set_time_limit(120s)
  tab = open_tab("/")
  tab.store(each(:unsent, :local), "inspection", "damaged")
  tab.reload()
  add_finding(tab)
  tab.reload()
  expect offered(tab) == ["damaged"]
  tab.click("Discard text 1")
  tab.click("Cancel")
  tab.reload()
  expect offered(tab) == ["damaged"]
  discard(tab, 1)
  tab.reload()
  expect tab.count(css(".alert")) == 0 and totals(tab)[3] == "11 of 12"
}
