import csv
import test_tabs { BrowserTab, css }
import ../helpers { cells, open_follow_up }

with test_tabs

// Downloads the spreadsheet, and gives the row that names a finding.
fn downloaded_row(tab: BrowserTab, title: Str) -> Text {
  tab.click("Download for a spreadsheet")
  file = tab.downloads().last()?.text() else panic("nothing was downloaded")
  csv.rows(file, ',').map(row => row.join("|")).first_where(it => it.contains(title))
    else panic("{title} has no row")
}

test "a held finding's worst case follows the rules' distances, in each screen's own words" {
  set_time_limit(180s)
  tab = open_follow_up()
  for (distance, worst, in_table, in_notice, in_list) in [
    ("25", "Routine", "Routine", "By itself it's Routine", "Held, at worst Routine"),
    (
      "30",
      "Emergency",
      "Emergency at worst, or Routine by itself",
      "It could be Emergency",
      "Held, could be Emergency",
    ),
  ] {
    tab.click("Levee & rules")
    tab.type("Seepage path distance", distance)
    tab.click("Inspect")
    expect cells(tab, 5).priority == in_table and tab.has_text(css(".held p"), in_notice)
    tab.click("Report")
    expect tab.texts(css(".since .standing")).filter(it => it.starts_with("Held")) == [in_list]
    expect downloaded_row(tab, "#5 Clear seepage").starts_with("Held|{worst}|")
  }
}

test "a finding with no possible place has no pin, but is listed everywhere as it is by itself" {
  set_time_limit(120s)
  tab = open_follow_up()
  pin = css(".pin[aria-label^='#2 ']")
  expect tab.count(pin) == 1
  tab.click("Levee & rules")
  tab.type("Reach A starts at", "15+00")
  tab.click("Save survey")
  tab.click("Inspect")
  expect tab.count(pin) == 0
  expect cells(tab, 2).stations.starts_with("To clarify") and cells(tab, 2).priority == "Watch"
  expect tab.texts(css(".held p"))[0].contains("By itself it's Watch")
  tab.click("Open #11")
  expect tab.is_visible("Next downstream: #2")
  tab.click("Report")
  expect downloaded_row(tab, "#2 Soft, damp ground").contains("By itself it's Watch.")
}
