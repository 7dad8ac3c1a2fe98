import test_tabs { css, open_tab, wait }
import ../helpers {
  Cells, cells, change_elsewhere, in_row_of, open_follow_up, status_note, statuses,
}
import ../rules/examples { press_on }
import ../rules/sample

with test_tabs

test "the table gives each finding's place and priority" {
  tab = open_tab("/")
  expect tab.texts(css("tbody tr")).size == 11
  expect cells(tab, 2) == Cells {
    number: "#2",
    finding: "Soft, damp ground Spongy at the toe after six dry days.",
    side: "Landside",
    stations: "17+90 to 18+50 390 ft downstream of Ferry Road ramp",
    along: "790 ft",
    length: "60 ft",
    priority: "Urgent ↑ from Watch",
  }

  row = cells(tab, 5)
  expect row.stations == "To clarify Station 33+10" and row.along == "" and row.length == "40 ft"
  expect row.priority == "Emergency at worst, or Routine by itself"
  expect cells(tab, 9).stations.starts_with("55+40 to 60+30")
}

test "the table sorts by distance along the levee, and is searched by what it shows" {
  tab = open_tab("/")
  tab.click("Along")
  expect tab.texts(css(".row-link"))[..10]
    == ["#1", "#2", "#3", "#4", "#6", "#7", "#8", "#9", "#10", "#11"]
  tab.type(css("input[type=search]"), "beaver")
  wait(1s)
  expect tab.texts(css(".row-link")) == ["#4"]
}

test "looking for emergencies finds a held finding that could be one" {
  tab = open_tab("/")
  tab.type(css("input[type=search]"), "emergency")
  wait(1s)
  expect tab.texts(css(".row-link")) == ["#5"]
}

test "a finding is found by its number, as the page writes it" {
  tab = open_tab("/")
  tab.type(css("input[type=search]"), "#4")
  wait(1s)
  expect tab.texts(css(".row-link")) == ["#4"]
}

test "a follow-up's table has statuses, and a closed finding has no place or priority" {
  tab = open_follow_up()
  expect statuses(tab) == List.filled(11, "Not revisited")
  expect status_note(tab, 1) == "Not revisited last seen May 19, 2026"
  change_elsewhere(tab, true, it => _ = press_on(edit it, 4, :close(:repaired)))
  row = cells(tab, 4)
  expect row.stations == "Station 32+60 (B)" and row.along == "" and row.length == "20 ft"
  expect row.priority == ""
  expect status_note(tab, 4) == "Closed as Repaired"
  tab.resize(1280, 900)
  expect tab.bounding_box(css("table")).width <= tab.bounding_box(css(".listing")).width
}

test "the table filters by status, and the filter hides nothing in an ordinary inspection" {
  set_time_limit(120s)
  tab = open_follow_up()
  change_elsewhere(tab, true, it => _ = press_on(edit it, 4, :close(:repaired)))
  tab.click("Filter by Status")
  tab.click(css("label", text: "Closed 1"))
  expect tab.texts(css(".row-link")) == ["#4"]
  change_elsewhere(tab, true, it => { it = sample.inspection() })
  expect tab.count(css(".row-link")) == 11 and statuses(tab).is_empty()
}

test "a follow-up is searched by status, and its Status column can be shown" {
  set_time_limit(120s)
  tab = open_follow_up()
  change_elsewhere(tab, true, it => _ = press_on(edit it, 4, :close(:repaired)))
  tab.type(css("input[type=search]"), "not revisited")
  wait(1s)
  expect statuses(tab) == List.filled(10, "Not revisited")
  tab.click("Columns")
  tab.click(css("label", text: "Status"))
  expect tab.texts(in_row_of(1, "> :nth-child(8)")) == ["Not revisited"]
}
