import /src/samples { trial, with_periods }
import ./reader { bars }
import ./viewer { Drawing, Mark, texts }

// Each period loses 7,200 ticks on the present road, and these with the shown arrangement.
fn chart(lost_ticks: [Int], is_asked: Bool = false) -> List<Mark> {
  plan = with_periods([("Summer", 400), ("Night", 5000), ("Festival", 60), ("Fair", 1)])
  present = trial(plan, [], [7200; 4])
  shown = trial(plan, [1, 2], lost_ticks)
  findings = if is_asked {
    Study(present, searched: [trial(plan, [0], [0; 4])], asked: shown)
  } else {
    Study(present, searched: [shown])
  }

  periods = plan.periods() else panic("no periods")
  drawn: Html = "<svg>{draw(plan, periods, findings).drawn}</svg>"
  Drawing(drawn.xml()).marks()
}

test "each period has its hours in words, and a bar that goes right for a gain or left for a loss" {
  marks = chart([3600, 7200, 14_400, 7201], is_asked: each(false, true))
  expect texts(marks).map(mark => (mark.text, mark.fill)) == [
    ("What each period gains or loses a year with Ford + Gate", ""),
    ("Summer", ""),
    ("gains 200.0 h", look.new_colour),
    ("Night", ""),
    ("no change", faint_ink),
    ("Festival", ""),
    ("loses 60.0 h", look.present_colour),
    ("Fair", ""),
    ("loses under 0.1 h", look.present_colour),
  ]
  expect bars(marks, "width") == [200.0, 0.0, 60.0, 0.0]
  expect bars(marks, "x") == [390.0, 390.0, 330.0, 390.0]
}

test "there are no bars if nothing changes" { expect bars(chart([7200; 4]), "width") == [0.0; 4] }
