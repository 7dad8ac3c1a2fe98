import test_tabs { open_tab }
import ../rules/examples { finding_at, press_on }
import ../rules/finding { Condition }
import ../rules/follow_up
import ../rules/invented
import ../rules/model { Model, as_entered, end_labels, levels, own_level, status_of }
import ../rules/sample

test "the spreadsheet has each stretch, and what's still held" {
  rows = csv.rows(write(sample.inspection()), ',').map(row => row.join(","))
  expect rows.size == 8
  expect rows[4]
    == "4,Routine,44+00,46+45,3800,4045,200,15,#6 Shallow slough; #7 Open crack; #8 Small holes,,0,0,200"
  expect rows[5]
    == "5,Urgent,55+40,60+65,4940,5065,105,0,#9 Open crack; #10 Large or active den,Through opening: #9 and #10,0,105,0"
  expect rows[7]
    == "Held,Emergency,,,,,,,#5 Clear seepage,Landside, Station 33+10, 40 ft long. Station 33+10 occurs in 2 places. It could be Emergency.,,,"
}

test "each stretch has both lengths, even 0, and a held finding has neither" {
  rows = csv.rows(write(sample.inspection()), ',')
  expect rows.map(row => "{row[6]}")
    == ["Repair length (ft)", "90", "0", "20", "200", "105", "0", ""]
  expect rows.map(row => "{row[7]}") == ["Watch length (ft)", "0", "80", "0", "15", "0", "70", ""]
}

fn row_ends(source: Inspection) -> List<Text> {
  csv.rows(write(source), ',')[1..].map(row => row[10..].join(","))
}

test "each stretch ends in its feet at all three priorities, and a held finding in none" {
  var source = sample.inspection()
  expect row_ends(source) == ["0,90,0", "0,0,0", "0,20,0", "0,0,200", "0,105,0", "0,0,0", ",,"]
  for (condition, station, length) in [(Condition.boil, 4660, 5), (:deep_slide, 4700, 50)] {
    _ = source.record(finding_at(condition, :landside, station, length))
  }

  expect row_ends(source)[3] == "5,50,200"
}

test "filtering the spreadsheet for emergencies finds a held finding that could be one" {
  rows = csv.rows(write(sample.inspection()), ',')
  expect rows.filter(row => row[1] == "Emergency").map(row => "{row[8]}") == ["#5 Clear seepage"]
}

test "an inspection with no findings has just the headings" {
  expect csv.rows(write(sample.inspection().start_over(none)), ',').map(row => row.join("|")) == [
    "Stretch|Priority|From station|To station|From (ft along)|To (ft along)|Repair length (ft)|Watch length (ft)|Findings|Remarks|Emergency (ft)|Urgent (ft)|Routine (ft)",
  ]
}

test "a follow-up's names have statuses, and its closed findings come last, with no lengths" {
  var source = follow_up.begin(sample.inspection(), none)
  expect press_on(edit source, 1, :close(:repaired))
  _ = source.record(Finding { ..source.findings[5], condition: :deep_slide, carried: none })
  rows = csv.rows(write(source), ',')
  expect rows[0] == csv.rows(write(sample.inspection()), ',')[0] and rows.size == 9
  expect rows[4][8]
    == "#6 Deep slide (Worse); #7 Open crack (Not revisited); #8 Small holes (Not revisited)"
  expect rows[7][8] == "#5 Clear seepage (Not revisited)"
  expect rows[8].join("|") == "Closed||||||||#1 Small holes (Closed)|Repaired, Station 17+20.|||"
  expect rows.filter_map(row => row[6].to_int()).sum() == 325
}

fn expected_name(finding: Finding, times: Int) -> Text {
  status = if times > 0 { " ({status_of(finding)})" } else { "" }
  "#{finding.id} {finding.condition.label}{status}"
}

test "the file reads back as the slow model's report" (seed: u64) {
  times = each(0, 2)
  source = invented.followed_up(seed, times)
  expected = Model.of(source)
  lines = csv.rows(write(source), ',')
  expect lines.size == 1 + expected.groups.size + expected.waiting.size + expected.closed.size
  for index, group in expected.groups {
    ends = end_labels(source.levee, group.from, group.to)
    names = group.spots.map(it => expected_name(it.finding, times)).join("; ")
    pairs = group.pairs.map(it => "{it.rule}: #{it.riverside} and #{it.landside}").join("; ")
    split = group.split.map(it => "{it}").join("|")
    expect lines[1 + index].join("|")
      == "{index + 1}|{levels[group.level]}|{ends[0]}|{ends[1]}|{group.from}|{group.to}|{group.repair}|{group.watch}|{names}|{pairs}|{split}"
  }

  for index, it in expected.waiting {
    (row, own) = (lines[1 + expected.groups.size + index], own_level(it.finding))
    expect row[..9].join("|") == "Held|{levels[it.worst]}|||||||{expected_name(it.finding, times)}"
    expect row[9].starts_with("{as_entered(it.finding, source.levee)} ")
    opening = if it.worst > own { "It could be" } else { "By itself it's" }
    expect row[9].ends_with(". {opening} {levels[it.worst]}.")
  }

  expect lines[lines.size - expected.closed.size..].map(row => row[..9].join("|"))
    == expected.closed.map(it => "Closed||||||||{expected_name(it, times)}")
  for row in lines[1 + expected.groups.size..] { expect row[10..].join("|") == "||" }
}

test "the report downloads as a spreadsheet" with test_tabs {
  tab = open_tab("/")
  tab.click("Report")
  tab.click("Download for a spreadsheet")
  expect tab.downloads()[0].text().lines()[2].starts_with(`"2","Watch","23+50","24+30"`)
}
