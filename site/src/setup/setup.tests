import test_tabs { css }
import ../helpers { cells, open_setup, preview, totals }

with test_tabs

test "correcting a jump moves the findings that lie past it" {
  tab = open_setup()
  expect tab.texts(css("p.jump")) == [
    "34+00 back = 30+00 ahead: the numbers go back 400 ft",
    "56+00 back = 60+00 ahead: the numbers skip 400 ft",
  ]
  tab.type("Reach C starts at", "59+00")
  expect tab.texts(css(".outcome")) == ["That's 6,100 ft of levee on the ground."]
  tab.click("Save survey")
  tab.click("Inspect")

  // #9 is measured from the church, and so it moves too.
  expect cells(tab, 9).stations == "59+40 to 60+30 260 ft upstream of Mt. Zion church"
    and cells(tab, 9).along == "5,040 ft"
  expect cells(tab, 10).along == "5,150 ft"
}

test "a survey that would unsettle findings says so, and they're held and not lost" {
  tab = open_setup()
  tab.click("Remove Reach C")
  expect tab.has_text(css(".outcome"), "Saving leaves #9, #10, #11 to be clarified.")
  tab.click("Save survey")
  tab.click("Inspect")
  expect totals(tab).summary()
    == "stretches 4, pairs 1, 7 of 11 placed, 310 ft to repair, 95 ft to watch"
  tab.click("Undo")
  expect totals(tab).placed == "10 of 11"
}

test "a new jump that repeats a finding's station makes it a question" {
  tab = open_setup()
  tab.click("Add a reach")
  tab.click("Save survey")
  expect tab.is_visible("Reach D: Write a station like 58+40, with two digits after the plus.")
  tab.type("Reach D starts at", "66+00")
  tab.type("Reach D ends at", "75+00")
  tab.click("Save survey")
  tab.click("Inspect")
  expect tab.has_text(css(".held"), "Station 66+80 occurs in 2 places.")
}

test "a jump that repeats a landmark's station shows how bad its findings could be" {
  tab = open_setup()
  tab.click("Add a reach")
  tab.type("Reach D starts at", "13+00")
  tab.type("Reach D ends at", "15+00")
  tab.click("Save survey")
  tab.click("Inspect")
  expect tab.texts(css(".held p"))[0]
    == "#2 Soft, damp ground is held out of the repair lengths. The landmark has no clear place on the levee. Mend it under Levee & rules. It could be Urgent Landside, 390 ft downstream of Ferry Road ramp, 60 ft long. Spongy at the toe after six dry days."
  expect tab.is_visible("#2 Soft, damp ground, if it's here")
}

test "an unsaved survey can be put back, and the levee keeps a name" {
  tab = open_setup()
  tab.type("Reach A ends at", "3")
  tab.click("Put back")
  expect tab.value("Reach A ends at") == "34+00" and tab.is_disabled("Save survey")
  tab.type("Name of the levee", " ")
  tab.press("enter")
  expect tab.value("Name of the levee") == "Cypress Bend Levee"
  tab.type("Name of the levee", "Yazoo Backwater")
  tab.press("enter")
  expect tab.texts(css("h1")) == ["Yazoo Backwater"]
}

test "a new landmark has to be clarified too, and can then be measured from" {
  tab = open_setup()
  tab.click("Add a landmark")
  tab.type("Name", "pump station")
  tab.type("Station", "31+00")
  tab.click("Save landmark")
  expect tab.is_visible("Another landmark has that name.")
  tab.type("Name", "Big oak")
  tab.click("Save landmark")
  expect tab.is_visible("Choose which place you mean.")
  tab.click("Reach B")
  tab.click("Save landmark")
  expect tab.is_visible("31+00 (B), 2,500 ft along")

  tab.click("Inspect")
  tab.click("From a landmark")
  tab.type("Landmark", "Big oak")
  tab.type("Distance in feet", "150")
  tab.type("Direction", "upstream of")
  expect preview(tab)[1] == "33+50 (A), 2,350 ft along the levee"
}

test "a landmark takes its findings with it, and can't be removed while it has any" {
  tab = open_setup()
  expect tab.is_disabled("Remove Ferry Road ramp")
  tab.click("Edit Ferry Road ramp")
  tab.type("Station", "15+00")
  tab.click("Save landmark")
  tab.click("Inspect")
  row = cells(tab, 2)
  expect row.along == "890 ft" and row.length == "60 ft" and row.priority == "Watch"
  tab.click("Open #2")
  tab.click("Delete")
  tab.click("Levee & rules")
  tab.click("Remove Ferry Road ramp")
  expect tab.count(css(".list li")) == 3
}

test "a clarified finding whose other place has gone stays held until it's confirmed" {
  tab = open_setup()
  tab.type("Reach A ends at", "32+00")
  tab.click("Save survey")
  tab.click("Inspect")
  expect tab.has_text(css(".held"), "The survey has changed, so station 32+60 has to be confirmed.")
  tab.click("Clarify #4")
  expect tab.texts(css(".which-place b")) == ["Reach B"]
  tab.click("Save changes")
  expect tab.is_visible("Choose which place you mean.")
  tab.click("Reach B")
  tab.click("Save changes")
  expect cells(tab, 4).stations == "32+60 to 32+80" and cells(tab, 4).along == "2,460 ft"
}
