import json
import test_tabs { BrowserTab, css, open_tab }
import ./rules/inspection { Inspection }
import ./rules/sample

// Opens the page, and hands it this inspection as another tab would.
pub fn open_with(source: Inspection) -> BrowserTab {
  tab = open_tab("/")
  tab.store(:unsent, "inspection", json.encode(source))
  tab
}

// The figures that sum up a report, as they're shown.
pub data Totals {
  stretches: Text,
  repair: Text,
  watch: Text,
  overlap: Text,
  pairs: Text,
  placed: Text,
}

pub fn totals(tab: BrowserTab) -> Totals {
  [stretches, _, repair, watch, overlap, pairs, _, placed, _] =
    tab.texts(css(".totals > :not(.by-priority) dd")) else panic("the totals aren't all there")
  Totals { stretches, repair, watch, overlap, pairs, placed }
}

pub fn Totals.summary(self) -> Text {
  "stretches {@stretches}, pairs {@pairs}, {@placed} placed, {@repair} to repair, {@watch}"
}

// The totals' feet at each priority.
pub fn by_priority(tab: BrowserTab) -> Text { tab.texts(css(".totals .by-priority dd")).join(", ") }

pub fn preview(tab: BrowserTab) -> List<Text> { tab.texts(css(".preview p")) }

pub fn type_place(tab: BrowserTab, station: Str, length: Str) {
  tab.type("Starts at station", station)
  tab.type("Length in feet", length)
}

// Adds a finding through the form. `buttons` are pressed first, such as its kind and its side.
pub fn add_finding(
  tab: BrowserTab,
  station: Str,
  length: Str,
  buttons: [Str] = [],
  condition: Str? = none,
) {
  for button in buttons { tab.click(button) }
  if condition is some(option) { tab.type("Condition", option) }
  type_place(tab, station, length)
  tab.click("Add finding")
}

// One finding's row in the table, with the columns that show at first.
pub data Cells {
  number: Text,
  finding: Text,
  side: Text,
  stations: Text,
  along: Text,
  length: Text,
  priority: Text,
}

pub fn cells(tab: BrowserTab, id: Int) -> Cells {
  [number, finding, side, stations, along, length, priority] =
    tab.texts(in_row_of(id, "> *")) else panic("#{id} has no row of seven cells")
  Cells { number, finding, side, stations, along, length, priority }
}

pub fn in_row_of(id: Int, selector: Str) -> Text {
  css("tr:has([aria-label='Open #{id}']) {selector}")
}

pub fn stored(tab: BrowserTab) -> Inspection {
  json.try_decode<Inspection>(tab.stored(:unsent, "inspection") else "") else sample.inspection()
}

// Saves as another tab would. A tab that's frozen, or is in the back/forward cache, doesn't hear.
pub fn change_elsewhere(tab: BrowserTab, is_heard: Bool, make_change: fn(edit Inspection)) {
  var changed = stored(tab)
  make_change(edit changed)
  tab.store(:unsent, "inspection", json.encode(changed), is_heard: is_heard)
}

pub fn choose(tab: BrowserTab, command: Str) {
  tab.click("File")
  tab.click(command)
}

pub fn open_text(tab: BrowserTab, text: Str) {
  tab.add_file("levee.json", "application/json", text.bytes)
  tab.click("File")
  tab.type(css("input[type=file]"), "levee.json")
}

pub fn saved_text(tab: BrowserTab) -> Text {
  choose(tab, "Save to a file")
  downloads = tab.downloads()
  downloads[downloads.size - 1].text()
}

// Opens the page, and follows up the sample.
pub fn open_follow_up() -> BrowserTab {
  tab = open_tab("/")
  choose(tab, "Follow up this inspection")
  tab
}

pub fn open_setup() -> BrowserTab {
  tab = open_tab("/")
  tab.click("Levee & rules")
  tab
}

// The table's statuses, in order of number.
pub fn statuses(tab: BrowserTab) -> List<Text> { tab.texts(css("tbody [data-status]")) }

// Opens a finding, and presses one of the form's buttons.
pub fn answer(tab: BrowserTab, id: Int, button: Str) {
  tab.click("Open #{id}")
  tab.click(button)
}

pub fn change_field(tab: BrowserTab, id: Int, field: Str, text: Str) {
  tab.click("Open #{id}")
  tab.type(field, text)
  tab.click("Save changes")
}

pub fn status(tab: BrowserTab, id: Int) -> Text {
  tab.texts(in_row_of(id, "[data-status]")).join("")
}

// A finding's status in the table, with what's said after it.
pub fn status_note(tab: BrowserTab, id: Int) -> Text {
  tab.texts(in_row_of(id, ".status-note")).join("")
}
