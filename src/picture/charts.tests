import /src/samples { trial, with_periods }
import /src/scenario { Site }
import /src/study { Trial }
import /src/tally { Loss }
import ./overview
import ./reader { bars }
import ./viewer { Drawing, Mark, phrases, texts }

// A day with eight cars and two slow vehicles, which each lose and queue for these numbers of
// seconds.
fn with_figures(built: [Int], car: Int, slow: Int, queuing: Int, longest_queue: Int) -> Trial {
  total = Tally {
    cars: Loss { trips: 8, ticks: 16 * car },
    slow_vehicles: Loss { trips: 2, ticks: 4 * slow },
    queued_ticks: 20 * queuing,
    longest_queue,
  }

  samples.trial_from(samples.larch_pass(), built, [total])
}

fn card_marks(column: Int, asked: Trial? = none) -> List<Mark> {
  plan = samples.larch_pass()
  findings = Study(
    present: with_figures([], 40, 5, 100, 10),
    searched: [
      with_figures([0, 2], 10, 25, 60, 4),
      with_figures([2], 30, 20, 70, 8),
      with_figures([0], 40, 10, 90, 11),
    ],
    asked,
  )

  marks_on(column, plan, findings, 0)
}

// Everything on one card, from the top down.
fn marks_on(column: Int, plan: Scenario, findings: Study, period: Int) -> List<Mark> {
  charts: Html = "<svg>{draw(plan, overview.fit_route(plan), findings, period).drawn}</svg>"
  marks = Drawing(charts.xml()).marks()
  marks
    .filter(mark => (mark.point.x / spacing).floor() == F64(column))
    .sorted_by(mark => mark.point.y)
}

fn words(marks: [Mark]) -> List<Text> {
  texts(marks).map(mark => {
    if mark.fill == present_colour { return "red {mark.text}" }
    if mark.fill == new_colour { "green {mark.text}" } else { mark.text }
  })
}

test "each figure has the present road in red, above the best arrangement in green" {
  marks = card_marks(0)
  expect words(marks) == [
    "Now (red) and with pullouts (green)",
    "red 100.0 s",
    "Time queuing, per trip",
    "green 60.0 s",
    "red 40.0 s",
    "Time lost, per car",
    "green 10.0 s",
    "red 5.0 s",
    "Time lost, per slow vehicle",
    "green 25.0 s",
    "red 10",
    "Longest queue, in vehicles",
    "green 4",
  ]
  expect bars(marks, "width") == [205.0, 123.0, 82.0, 20.5, 10.3, 51.3, 205.0, 82.0]
}

test "each site is shown at its place on the hill, with what it saves alone" {
  marks = card_marks(1)
  expect words(marks)[1..] == [
    "green Chapel: 5.0 s",
    "green Sawmill: -1.0 s",
    "Village to Larch Pass: 3.8 km, with 252 m from lowest to highest",
  ]

  dots = marks.filter(mark => mark.tag.name == "circle")
  shares = dots.map(dot => (dot.point.x - spacing - padding) / (width - 2.0 * padding))
  expect shares.map(share => (3.8 * share).round_to(2)) == [1.52, 0.28]
}

test "the ranking gives each arrangement's saving, and no bar for a loss" {
  marks = card_marks(2)
  expect words(marks) == [
    "Time saved per trip: best of 3 arrangements",
    "Sawmill + Chapel",
    "green 20.0 s",
    "Chapel",
    "5.0 s",
    "Sawmill",
    "-1.0 s",
  ]
  expect bars(marks, "width") == [170.0, 42.5, 0.0]
}

test "with periods, the first chart is of the one that it names, and the others are of the year" {
  plan = with_periods([("Morning", 100), ("Evening", 1000)])
  findings = Study(present: trial(plan, [], [7200, 1440]), searched: [
    trial(plan, [2], [7200, 720]),
    trial(plan, [0], [3600, 1440]),
  ])

  [now, sites, ranked] =
    [0, 1, 2].map(column => marks_on(column, plan, findings, 1)) else panic("three cards")
  expect words(now)[0] == "Now (red) and with pullouts (green) — Evening"
  expect words(now)[4..7] == ["red 72.0 s", "Time lost, per car", "green 36.0 s"]
  expect words(sites)[..3]
    == ["Hours saved a year by each site alone", "green Gate: 100.0 h", "Barn: 50.0 h"]
  expect words(ranked)
    == ["Hours saved a year: best of 2 arrangements", "Gate", "green 100.0 h", "Barn", "50.0 h"]
  expect bars(ranked, "width") == [140.0, 70.0]
}

test "an arrangement that's asked about has its figures charted, and takes the highlight" {
  asked = with_figures([2], 30, 20, 70, 8)
  expect words(card_marks(0, asked)).filter(text => text.starts_with("green"))
    == ["green 70.0 s", "green 30.0 s", "green 20.0 s", "green 8"]
  expect words(card_marks(1, asked))[1..3] == ["green Chapel: 5.0 s", "Sawmill: -1.0 s"]
  expect words(card_marks(2, asked))[1..]
    == ["Sawmill + Chapel", "20.0 s", "Chapel", "green 5.0 s", "Sawmill", "-1.0 s"]
  expect bars(card_marks(2, asked), "width") == bars(card_marks(2), "width")
}

test "one that the search didn't reach is ranked and counted, and is highlighted with its sites" {
  asked = with_figures([0, 1, 3], 5, 5, 5, 1)
  expect words(card_marks(1, asked))[1..3] == ["Chapel: 5.0 s", "green Sawmill: -1.0 s"]
  ranked = words(card_marks(2, asked))
  expect ranked[..3] == [
    "Time saved per trip: best of 4 arrangements",
    "Sawmill + Quarry gate + Spring",
    "green 28.0 s",
  ]
  expect ranked[3..] == words(card_marks(2))[1..].map(text => text.replace("green ", ""))
}

test "a crowded hill labels every site, and highlights just the one that's asked about" {
  sites = List.filled_by(30, index => Site {
    name: "Field gate {index}",
    at_m: F64(1000 + 50 * ((index + 16) % 30)),
    direction: :outbound,
  })

  searched = List.filled_by(sites.size, index => with_figures([index], index, 5, 5, 5))
  asked = each(20..30)
  findings = Study(present: with_figures([], 40, 5, 100, 10), searched, asked: searched[asked])
  marks = marks_on(1, Scenario { ..samples.larch_pass(), sites }, findings, 0)
  for site in sites {
    expect phrases(marks).count(text => text.starts_with("{site.name}:")) == 1
  }

  highlighted = words(marks).filter(text => text.starts_with("green "))
  expect highlighted.size == 1 and highlighted[0].starts_with("green Field gate {asked}:")
}
