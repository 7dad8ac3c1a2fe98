import test_tabs { css }
import ../helpers { open_setup, totals }

with test_tabs

test "a shorter seepage distance parts a pair, and the report says what was used" {
  tab = open_setup()
  expect tab.texts(css(".rule b"))
    == ["1 pair now.", "1 pair now.", "0 pairs now.", "0 pairs now.", "6 stretches now."]
  tab.type("Seepage path distance", "35")
  tab.type("Same stretch distance", "25")
  expect tab.texts(css(".rule b"))
    == ["0 pairs now.", "1 pair now.", "0 pairs now.", "0 pairs now.", "8 stretches now."]
  tab.click("Report")
  expect totals(tab).summary()
    == "stretches 8, pairs 1, 10 of 11 placed, 325 ft to repair, 255 ft to watch"
  expect tab.has_text(css(".method"), "Seepage path, 35 ft; Through opening, 50 ft")
  tab.click("Levee & rules")
  tab.click("Use the sample distances")
  expect tab.texts(css(".slider output"))
    == ["within 100 ft", "within 50 ft", "within 75 ft", "within 25 ft", "within 50 ft"]
}

test "the rulebook shows each rule's level, and each condition's own priority" {
  tab = open_setup()
  expect tab.texts(css(".rule .priority")) == ["Urgent", "Urgent", "Urgent", "Routine"]
  expect tab.texts(css(".setting .kinds .priority")).chunks(3).map(it => it.join(" ")) == [
    "Watch Routine Urgent",
    "Watch Routine Urgent",
    "Routine Urgent Emergency",
    "Watch Routine Emergency",
  ]
}
