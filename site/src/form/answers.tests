import json
import test_tabs { css, open_tab }
import ../helpers {
  add_finding, answer, by_priority, cells, change_elsewhere, change_field, choose, open_follow_up,
  open_text, preview, status, status_note, stored, totals,
}
import ../rules/answering
import ../rules/examples { finding_at }
import ../rules/sample

with test_tabs

test "a finding that isn't revisited is raised like any other, and a raise doesn't make it Worse" {
  set_time_limit(120s)
  tab = open_follow_up()
  add_finding(tab, "23+60", "5")
  expect totals(tab).summary()
    == "stretches 6, pairs 3, 11 of 12 placed, 495 ft to repair, 85 ft to watch"
  expect cells(tab, 12).priority == "Urgent ↑ from Watch" and status_note(tab, 12) == "New"
  expect cells(tab, 3).priority == "Urgent ↑ from Watch"
    and status_note(tab, 3) == "Not revisited last seen May 19, 2026"
  answer(tab, 3, "Confirm, no change")
  expect cells(tab, 3).priority == "Urgent ↑ from Watch" and status_note(tab, 3) == "Same"
}

test "a held finding can't be closed until it's clarified, which is no answer" {
  set_time_limit(120s)
  tab = open_follow_up()
  tab.click("Open #5")
  expect tab.is_disabled("Close as Repaired") and tab.is_disabled("Close as No longer found")
  answer(tab, 4, "Close as Repaired")
  expect tab.texts(css(".held .priority")) == ["Routine"]
  tab.click("Clarify #5")
  tab.click("Reach B")
  tab.click("Save changes")
  expect cells(tab, 5).priority == "Routine" and status(tab, 5) == "Not revisited"
  tab.click("Report")
  expect totals(tab).repair == "435 ft" and tab.count(css(".stamp")) == 0
  tab.click("Inspect")
  answer(tab, 5, "Close as No longer found")
  expect status_note(tab, 5) == "Closed as No longer found"
}

test "a closed finding keeps its landmark, and stays closed when the survey leaves it no place" {
  set_time_limit(120s)
  tab = open_follow_up()
  for id in [11, 2] { answer(tab, id, "Close as No longer found") }
  tab.click("Levee & rules")
  expect tab.is_disabled("Remove Ferry Road ramp")
  tab.type("Reach C ends at", "65+00")
  tab.click("Save survey")
  tab.click("Inspect")
  expect cells(tab, 11).stations == "Station 66+80" and status(tab, 11) == "Closed"
  expect tab.texts(css(".held b")) == ["#5 Clear seepage"]
  answer(tab, 11, "Take the answer back")
  expect tab.texts(css(".held b")) == ["#5 Clear seepage", "#11 Soft, damp ground"]
}

test "each answer is one step of Undo, along with a note that was typed for it" {
  set_time_limit(120s)
  tab = open_follow_up()
  change_field(tab, 7, "Length in feet", "60")
  before = stored(tab)
  for (id, button, expected) in [
    (3, "Confirm, no change", "Same"),
    (6, "Close as Repaired", "Closed"),
    (7, "Take the answer back", "Not revisited"),
  ] {
    tab.click("Open #{id}")
    tab.type("Note", "Flagged")
    tab.click(button)
    expect status(tab, id) == expected and stored(tab).finding(id)?.note == "Flagged"
    tab.click("Undo")
    expect stored(tab) == before
  }
}

test "taking back a closure brings back today's boil, and taking that back gives last time's" {
  set_time_limit(120s)
  tab = open_follow_up()
  change_field(tab, 11, "Condition", "Boil carrying soil (Emergency)")
  answer(tab, 11, "Close as Repaired")
  tab.reload()
  answer(tab, 11, "Take the answer back")
  expect cells(tab, 11).finding.starts_with("Boil carrying soil")
    and cells(tab, 11).priority == "Emergency"
  expect status(tab, 11) == "Worse" and by_priority(tab).starts_with("70 ft Emergency")
  expect totals(tab).repair == "485 ft" and totals(tab).watch == "95 ft to watch"
  answer(tab, 11, "Take the answer back")
  expect cells(tab, 11).finding.starts_with("Soft, damp ground")
    and status(tab, 11) == "Not revisited"
  expect totals(tab).repair == "415 ft" and totals(tab).watch == "165 ft to watch"
}

test "taking back a closure keeps today's length, and an unchanged finding is Not revisited" {
  set_time_limit(120s)
  tab = open_follow_up()
  change_field(tab, 7, "Length in feet", "60")
  answer(tab, 7, "Close as No longer found")
  answer(tab, 7, "Take the answer back")
  expect cells(tab, 7).length == "60 ft"
    and status(tab, 7) == "Better"
    and totals(tab).repair == "355 ft"
  answer(tab, 3, "Close as Repaired")
  answer(tab, 3, "Take the answer back")
  expect status_note(tab, 3) == "Not revisited last seen May 19, 2026"
}

test "closing saves a boil that was only typed, and taking that back is one more step of Undo" {
  set_time_limit(120s)
  tab = open_follow_up()
  tab.click("Open #11")
  tab.type("Condition", "Boil carrying soil (Emergency)")
  tab.click("Close as Repaired")
  expect cells(tab, 11).finding.starts_with("Boil carrying soil") and status(tab, 11) == "Closed"
  expect totals(tab).repair == "415 ft" and totals(tab).watch == "95 ft to watch"
  answer(tab, 11, "Take the answer back")
  expect status(tab, 11) == "Worse" and cells(tab, 11).priority == "Emergency"
  expect totals(tab).repair == "485 ft"
  tab.click("Undo")
  tab.click("Undo")
  expect cells(tab, 11).finding.starts_with("Soft, damp ground")
    and status(tab, 11) == "Not revisited"
  expect totals(tab).repair == "415 ft" and totals(tab).watch == "165 ft to watch"
}

test "taking an answer back saves a note that was typed, but not a length" {
  set_time_limit(120s)
  tab = open_follow_up()
  change_field(tab, 7, "Length in feet", "60")
  tab.click("Open #7")
  tab.type("Length in feet", "200")
  tab.type("Note", "Taped")
  tab.click("Take the answer back")
  expect cells(tab, 7).length == "120 ft" and status(tab, 7) == "Not revisited"
  expect stored(tab).finding(7)?.note == "Taped" and totals(tab).repair == "415 ft"
}

test "a held finding that fits in none of its places can be confirmed, but not changed" {
  set_time_limit(120s)
  var source = sample.inspection()
  _ = source.record(finding_at(:small_holes, :landside, 3310, 3691))
  tab = open_tab("/")
  open_text(tab, json.encode(source))
  choose(tab, "Follow up this inspection")
  tab.click("Replace")
  answer(tab, 12, "Confirm, no change")
  expect status_note(tab, 12) == "Same" and tab.is_visible("Clarify #12")
  tab.click("Open #12")
  tab.click("Not sure yet")
  tab.type("Note", "Mine")
  tab.click("Save changes")
  expect tab.texts(css(".mistake")) == ["That runs past the end of the levee."]
  expect stored(tab).finding(12)?.note == ""
}

test "a closure is refused if another tab takes the finding's place away, but its note is saved" {
  set_time_limit(120s)
  tab = open_follow_up()
  tab.click("Open #11")
  tab.type("Note", "Mine")
  change_elsewhere(tab, true, it => it.findings[10].note = "Theirs")
  tab.click("Close as Repaired")
  change_elsewhere(tab, true, it => it.levee.survey.reaches.truncate(2))
  tab.click("Save mine")
  expect status(tab, 11) == "Not revisited" and stored(tab).finding(11)?.note == "Mine"
  expect tab.is_visible("#11 has changed in another tab. Look at it again.")
}

test "a form that was open before another tab closed a boil doesn't erase it by taking that back" {
  set_time_limit(120s)
  tab = open_follow_up()
  tab.click("Open #11")
  tab.type("Note", "Mine")
  boil = Finding { ..stored(tab).findings[10], condition: :boil, carried: none }
  change_elsewhere(tab, true, it => _ = answering.press(edit it, :close(:repaired), boil))
  tab.click("Take the answer back")
  tab.click("Save mine")
  expect cells(tab, 11).priority == "Emergency" and stored(tab).finding(11)?.note == "Mine"
}

test "a held finding can be confirmed, but not one whose length has been retyped" {
  tab = open_follow_up()
  answer(tab, 5, "Confirm, no change")
  expect tab.texts(css(".held .status-note")) == ["Same"]
  tab.click("Open #3")
  tab.type("Length in feet", "81")
  expect tab.is_disabled("Confirm, no change")
}

test "Save changes moves a finding, and an answer can settle which place a held one means" {
  set_time_limit(120s)
  tab = open_follow_up()
  tab.click("Open #1")
  tab.click("Landside")
  tab.type("Starts at station", "53+30")
  tab.click("Save changes")
  row = cells(tab, 1)
  expect row.side == "Landside" and row.stations == "53+30 to 53+60" and row.along == "4,730 ft"
  expect row.length == "30 ft" and row.priority == "Watch"
  expect status(tab, 1) == "Not revisited" and totals(tab).repair == "325 ft"
  tab.click("Undo")
  tab.click("Open #5")
  tab.click("Reach A")
  tab.click("Confirm, no change")
  expect cells(tab, 5).stations == "33+10 (A) to 33+50 (A)"
  expect status(tab, 5) == "Same" and totals(tab).repair == "455 ft"
}

// A field and what to type in it, or a button and "".
type Edit = (Text, Text)

// #1 is at a station, #2 is measured from a landmark, #4 is in Reach B, and #5 is held.
const moves: List<(Int, List<Edit>)> = [
  (1, [("Landside", "")]),
  (1, [("Starts at station", "17+21")]),
  (1, [("Starts at station", "17+2")]),
  (1, [("From a landmark", "")]),
  (2, [("Distance in feet", "391")]),
  (2, [("Direction", "upstream of")]),
  (2, [("Landmark", "Cattle gate")]),
  (2, [("By station", ""), ("Starts at station", "17+90")]),
  (4, [("Reach A", "")]),
  (4, [("Not sure yet", "")]),
  (5, [("Reach A", ""), ("Riverside", "")]),
  (5, [("Starts at station", "33+20"), ("Reach A", "")]),
]

const stays: List<(Int, List<Edit>)> = [
  (1, [("Landside", ""), ("Riverside", "")]),
  (1, [("Starts at station", "Sta. 17 + 20")]),
  (2, [("Distance in feet", "390 ft")]),
  (2, [("By station", ""), ("From a landmark", "")]),
  (4, [("Reach A", ""), ("Reach B", "")]),
  (5, [("Reach B", "")]),
]

test "every answer is disabled just while the form has a new side or position" {
  set_time_limit(180s)
  tab = open_follow_up()
  if each(false, true) {
    for id in [1, 2, 4, 5] { answer(tab, id, "Confirm, no change") }
  }

  for (cases, enabled, reasons) in [(moves, 0, 1), (stays, 3, 0)] {
    for (id, edits) in cases {
      tab.click("Open #{id}")
      for (target, text) in edits {
        if text.is_empty() { tab.click(target) } else { tab.type(target, text) }
      }

      expect tab.count(css(".answers button:enabled")) == enabled
      expect tab.count(css(".answers small"), showing: "an answer can't move a finding") == reasons
      expect tab.count(css(".answers small")) == reasons
      tab.click("Cancel")
    }
  }
}

test "an answer doesn't move back a finding that another tab moves while a question is open" {
  set_time_limit(120s)
  tab = open_follow_up()
  tab.click("Open #1")
  tab.type("Note", "Mine")
  change_elsewhere(tab, true, it => it.findings[0].note = "Theirs")
  tab.click("Confirm, no change")
  change_elsewhere(tab, each(true, false), it => it.findings[0].side = :landside)
  before = stored(tab)
  tab.click("Save mine")
  expect stored(tab) == before and tab.value("Note") == "Mine"
  expect tab.is_visible("#1 has changed in another tab. Look at it again.")
}

test "a closed finding isn't edited, previewed or drawn" {
  tab = open_follow_up()
  drawn = css(".map :is([data-finding='1'], .ghost)")
  tab.click("Open #1")
  expect tab.count(drawn) == 2
  tab.click("Close as Repaired")
  tab.click("Open #1")
  expect tab.count(drawn) == 0 and preview(tab).is_empty()
  expect tab.texts(css("#editor :is(button, input, select)"))
    == ["Next downstream: #2", "Take the answer back", "Cancel"]
  expect tab.texts(css(".answers p")) == [
    "Small holes, riverside, Station 17+20, 30 ft. Armadillo holes, halfway up the slope. Closed as Repaired",
  ]
}

test "a tab that was asleep can't close what another tab has since found to be a boil" {
  tab = open_follow_up()
  tab.click("Open #11")
  boil = Finding { ..stored(tab).findings[10], condition: :boil, carried: none }
  change_elsewhere(tab, false, it => _ = it.record(boil))
  tab.click("Close as No longer found")
  expect status(tab, 11) == "Worse"
  expect tab.is_visible("#11 has changed in another tab. Look at it again.")
}
