// A saved inspection that can't be read may be a day's work.
import random
import test_tabs { BrowserTab, css, open_tab, wait }
import ../helpers { add_finding, stored, totals }

with test_tabs

// Downloads each text that the page offers.
fn offered(tab: BrowserTab) -> List<Text> {
  before = tab.downloads().size
  for number in 1..=tab.count(css(".unreadable li")) {
    tab.click("Download text {number}")

    // Chromium drops downloads that come in a burst of more than ten.
    wait(1s)
  }

  tab.downloads()[before..].map(it => it.text())
}

fn confirm_discard(tab: BrowserTab, number: Int) {
  tab.click("Discard text {number}")
  tab.click("Discard it")
}

test "an unreadable inspection is offered through changes and reloads, until it's discarded" {
  set_time_limit(120s)
  tab = open_tab("/")
  tab.store(each(:unsent, :local), "inspection", "damaged")
  tab.reload()
  add_finding(tab, "12+00", "5")
  tab.reload()
  expect offered(tab) == ["damaged"]
  tab.click("Discard text 1")
  tab.click("Cancel")
  tab.reload()
  expect offered(tab) == ["damaged"]
  confirm_discard(tab, 1)
  tab.reload()
  expect tab.count(css(".alert")) == 0 and totals(tab).placed == "11 of 12"
}

// Texts that a careless copy would trim, mend or take for nothing.
const awkward: List<Text> = [
  "",
  " \r\n",
  "null",
  "\u{feff}\{\"note\":\"Señor’s 🐊\"",
  `{"cover":{"inspector":"R. Tol`,
]

test "in any run of damage, changes and reloads in two tabs, just what's discarded is lost" {
  set_time_limit(180s)
  var dice = random.new(u64(each(0..3)))
  var kept = List<Text>(), damage_count = 0
  tabs = [open_tab("/"), open_tab("/")]
  for step in 0..14 {
    tab = tabs[dice.below(2)]
    match dice.below(6) {
      0 | 1 | 2 => {
        text = awkward.get(damage_count) else "damaged {step}"
        damage_count += 1
        tab.store(if dice.below(3) == 0 { :local } else { :unsent }, "inspection", text)
        kept.push(text)
      }
      3 => {
        tab.click("Report")
        tab.type("Inspector", "Inspector {step}")
        tab.press("enter")
        expect stored(tab).cover.inspector == "Inspector {step}"
      }
      4 => tab.reload()
      else => if not kept.is_empty() {
        index = dice.below(kept.size)
        unwanted = offered(tab)[index]
        confirm_discard(tab, index + 1)
        kept.retain(it => it != unwanted)
      }
    }

    expect offered(tabs[step % 2]).sorted() == kept.sorted()
  }
}

test "what earlier versions of the page set aside is offered too" {
  tab = open_tab("/")
  tab.store(:local, "inspection.unread", "first")
  tab.store(:unsent, "inspection.unread", "second")
  tab.store(:unsent, "inspection.unread.2", "third")
  tab.reload()
  expect offered(tab) == ["first", "second", "third"]
}

test "a tab that was asleep offers the damage that it missed, and discards only what it showed" {
  tab = open_tab("/")
  tab.store(:unsent, "inspection", "first", is_heard: false)
  add_finding(tab, "12+00", "5")
  expect offered(tab) == ["first"] and tab.is_enabled("Undo")
  tab.store(:unsent, "inspection", "second", is_heard: false)
  confirm_discard(tab, 1)
  expect offered(tab) == ["second"]
}

test "with no room for a copy, a change doesn't replace the text, and discarding it loses no change" {
  tab = open_tab("/")
  tab.store(:unsent, "inspection", "damaged", is_heard: false)
  tab.set_storage_full(true)
  tab.reload()
  add_finding(tab, "12+00", "5")
  expect offered(tab) == ["damaged"] and tab.stored(:unsent, "inspection") == "damaged"
  tab.set_storage_full(false)
  confirm_discard(tab, 1)
  expect offered(tab).is_empty() and totals(tab).placed == "11 of 12"
  add_finding(tab, "12+00", "5")
  expect stored(tab).findings.size == 13
  tab.reload()
  expect tab.count(css(".alert")) == 0
}

test "saved work that can't be read is owned up to" {
  tab = open_tab("/")
  tab.store(each(:unsent, :local), "inspection", "damaged")
  tab.reload()
  expect tab.has_text(css(".alert"), "couldn't be read")
}
