import json
import test_tabs { BrowserTab, css, open_tab }
import ./rules/inspection { Inspection }

// Opens the page, and hands it this inspection as another tab would.
pub fn open_with(source: Inspection) -> BrowserTab {
  tab = open_tab("/")
  tab.store(:unsent, "inspection", json.encode(source))
  tab
}

// The four large figures: stretches, repair length, pairs and findings placed.
pub fn totals(tab: BrowserTab) -> List<Text> { tab.texts(css(".totals dt + dd")) }

pub fn preview(tab: BrowserTab) -> List<Text> { tab.texts(css(".preview p")) }

pub fn type_place(tab: BrowserTab, station: Str, length: Str) {
  tab.type("Starts at station", station)
  tab.type("Length in feet", length)
}

// One finding's row in the table.
pub fn cells(tab: BrowserTab, id: Int) -> List<Text> {
  tab.texts(css("tr:has([aria-label='Open #{id}']) > *"))
}
