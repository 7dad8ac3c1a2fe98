import ../rules/sample
import ./viewport { Viewport }

test "a crowded map keeps every bar, and gives its pins to the open questions and the worst" {
  findings = Report.of(sample.inspection())
  narrow = Scale { shown: Viewport.whole(6000), width: 280.0 }
  all = pins(findings, narrow)
  expect all.size == 12
  expect all.filter(it => it.x is not none).map(it => it.finding.id) == [1, 4, 9, 2, 5, 5, 10]
  expect tags(findings, Scale { ..narrow, width: 239.0 }).map(it => it.number) == [1, 3]
}

test "a landmark's name gives way to the one before it" {
  narrow = Scale { shown: Viewport.whole(6000), width: 360.0 }
  named = signs(sample.inspection().levee, narrow).filter(it => it.label_x is not none)
  expect named.map(it => it.name) == ["Ferry Road ramp", "Cattle gate"]
}
