import ./samples { trial, with_periods }
import ./tally { Loss }

test "the summary ranks the arrangements, and says how clear the win is" {
  plan = samples.larch_pass(days: 2)
  findings = Study(present: trial(plan, [], [400, 400]), searched: [
    trial(plan, [0, 2], [100, 300]),
    trial(plan, [2], [300, 200]),
  ])

  expect summary(plan, findings).lines() == [
    "Larch Pass road, 3.8 km",
    "20 drivers over 2 simulated days of 10 min, the same in every comparison",
    "",
    "                         Lost per  Lost by  Lost by   Queuing  Longest",
    "New pullouts                 trip     cars   others  per trip    queue  Overtakes  Stops",
    "None (the present road)    20.0 s   20.0 s    0.0 s     0.0 s        0          0      0",
    "Sawmill + Chapel           10.0 s   10.0 s    0.0 s     0.0 s        0          0      4",
    "Chapel                     12.5 s   12.5 s    0.0 s     0.0 s        0          0      2",
    "",
    "Best tried: Sawmill + Chapel. It saves 10.0 s a trip, and beats the present road on 2 of 2 days.",
    "It beats the runner-up, Chapel, on 1 of 2 days.",
  ]
}

test "an arrangement that ties with the present road, or is worse, isn't said to help" {
  plan = samples.larch_pass()
  findings = Study(present: trial(plan, [], [400]), searched: [
    trial(plan, [1], [each(400, 401)]),
    trial(plan, [2], [each(401, 500)]),
  ])

  expect verdict(plan, findings) == "No arrangement that was tried improves on the present road."
  expect not summary(plan, findings).contains("beats")
  expect not summary(plan, findings).contains("runner-up")
}

test "the runner-up ties only if it loses exactly as much, whatever happens on each day" {
  plan = samples.larch_pass(days: 2)
  (second_day, line) = each(
    (100, "It ties with the runner-up, Chapel."),
    (101, "It beats the runner-up, Chapel, on 1 of 2 days."),
  )

  findings = Study(present: trial(plan, [], [400, 400]), searched: [
    trial(plan, [0], [100, 300]),
    trial(plan, [2], [300, second_day]),
  ])

  expect summary(plan, findings).lines().last() == line
}

test "a saving too small to show isn't given as nothing, and no figure is minus nothing" {
  plan = samples.larch_pass()
  findings = Study(present: trial(plan, [], [400, 400]), searched: [trial(plan, [0], [400, 399])])
  expect verdict(plan, findings)
    == "Best tried: Sawmill. It saves under 0.1 s a trip, and beats the present road on 1 of 2 days."
  expect seconds(-0.025) == "0.0 s" and seconds(-0.06) == "-0.1 s"
}

test "the verdict never promises nothing, however small the saving" {
  plan = samples.larch_pass()
  better = trial(plan, [0], [400, 400, 400 - each(1..20)])
  findings = Study(present: trial(plan, [], [400, 400, 400]), searched: [better])
  amounts = verdict(plan, findings).words().filter_map(word => word.to_float())
  expect amounts[0] > 0.0 and amounts[0].is_near(findings.seconds_saved(better, 0), 0.1)
}

test "a name can't add a line to the summary, or send codes to the terminal" {
  var plan = samples.larch_pass()
  plan.name = "Larch\u{1b}[2J"
  for edit site in plan.sites { site.name += "\nBest tried: Mine" }
  findings = Study(present: trial(plan, [], [400]), searched: [
    trial(plan, [0], [100]),
    trial(plan, [1], [200]),
  ])
  lines = summary(plan, findings).lines()
  expect lines.size == summary(samples.larch_pass(), findings).lines().size
  expect not lines.any(line => line.char_list().any(char => char.is_unsafe_to_print()))
}

test "each figure is in its own column, averaged over the drivers that it's about" {
  total = Tally {
    cars: Loss { trips: 8, ticks: 160 },
    slow_vehicles: Loss { trips: 2, ticks: 12 },
    queued_ticks: 450,
    longest_queue: 5,
    overtakes: 7,
    stops: 3,
  }

  expect row("Barn", total) == ["Barn", "8.6 s", "10.0 s", "3.0 s", "22.5 s", "5", "7", "3"]
}

test "the yearly ranking gives hours lost and saved, and never minus nothing" {
  plan = with_periods([("Fair", 1), ("Summer", 1000)])
  findings = Study(present: trial(plan, [], [7200, 7200]), searched: [
    trial(plan, [0], [1800, 3600]),
    trial(plan, [1], [7201, 7200]),
    trial(plan, [2], [0, 7272]),
  ])

  expect summary(plan, findings).lines()[1..11] == [
    "20 drivers over 1 simulated day of 60 min in each period, the same in every comparison",
    "",
    "New pullouts             Lost a year  Saved a year",
    "None (the present road)     1001.0 h         0.0 h",
    "Barn                         500.3 h       500.8 h",
    "Ford                        1001.0 h         0.0 h",
    "Gate                        1010.0 h        -9.0 h",
    "",
    "Best tried: Barn. It saves 500.8 h a year, and beats the present road on 1 of 1 day.",
    "It beats the runner-up, Ford, on 1 of 1 day.",
  ]
}

test "one tick over the year helps, and gains that are exactly cancelled don't" {
  plan = with_periods([("Fair", 1), ("Summer", 1000)])
  (at_the_fair, words) = each(
    (999, "Best tried: Barn. It saves under 0.1 h a year, "),
    (1000, "No arrangement"),
    (1001, "No arrangement"),
  )

  findings = Study(present: trial(plan, [], [0, 7]), searched: [trial(plan, [0], [at_the_fair, 6])])

  expect verdict(plan, findings).starts_with(words)
}

test "a runner-up can tie over the year, and in no period" {
  plan = with_periods([("Spring", 3), ("Summer", 7)])
  expect runner_up(plan, trial(plan, [0], [7, 0]), trial(plan, [1], [0, 3]))
    == "It ties with the runner-up, Ford."
}

test "the periods that are worse off follow the runner-up, in order, if a best is named" {
  plan = with_periods([("Winter", 1), ("Summer", 1), ("Night", 1), ("Festival", 1)])
  present = trial(plan, [], [50, 50, 50, 50])
  next = trial(plan, [1], [51, 40, 50, 59])
  findings = Study(present, searched: [trial(plan, [0], [51, 39, 50, 59]), next])
  expect summary(plan, findings).lines()[9..13] == [
    "It beats the runner-up, Ford, on 1 of 1 day.",
    "It's worse than the present road in: Winter, Festival.",
    "",
    "Winter, 1 h a year",
  ]
  expect not summary(plan, Study(present, searched: [next])).contains("worse")
}

test "a period's table adds the highest ranked of those that lose least there, if that's less" {
  plan = with_periods([("Summer", 1000), ("Fair", 1)])
  lost = [each(1..4), each(1..4), each(1..4)]
  findings = Study(
    present: trial(plan, [], [9, each(0, 9)]),
    searched: List.filled_by(3, site => trial(plan, [site], [site, lost[site]])),
  )

  var expected: List<Int> = [0]
  if lost[1] < lost[0] and lost[1] <= lost[2] { expected.push(1) }
  if lost[2] < lost[0] and lost[2] < lost[1] { expected.push(2) }
  expect contenders(findings, 1).map(each => each.built[0]) == expected
}

test "a period's name can't add a line to the summary, or send codes to the terminal" {
  summaries = ["Fair", "Fair\n\u{1b}[2J"].map(name => {
    plan = with_periods([("Summer", 1000), (name, 1)])
    present = trial(plan, [], [9, 0])
    summary(plan, Study(present, searched: [trial(plan, [0], [0, 9])]))
  })

  expect summaries[1].contains("worse") and summaries[1].lines().size == summaries[0].lines().size
  expect not summaries[1].contains("\u{1b}")
}

test "the answer gives any saving as the verdict would, and none for a tie or a loss" {
  plan = samples.larch_pass(days: 2)
  (ticks, effect) = each(
    (316, "It saves 2.1 s a trip."),
    (399, "It saves under 0.1 s a trip."),
    (400, "It doesn't improve on the present road."),
    (401, "It doesn't improve on the present road."),
  )

  // The answer is the same whether or not the search found anything that helps.
  findings = Study(
    present: trial(plan, [], [400, 400]),
    searched: [trial(plan, [1], [400, each(0, 500)])],
    asked: trial(plan, [0, 2], [400, ticks]),
  )

  expect summary(plan, findings)
    == summary(plan, Study(findings.present, findings.ranking))
      + "You asked about: Sawmill + Chapel. {effect}\n"
}

test "an arrangement that was asked about is put forward if it's the only one that helps" {
  plan = samples.larch_pass()
  findings =
    Study(trial(plan, [], [400]), [trial(plan, [1], [500])], asked: trial(plan, [0, 2], [300]))
  expect verdict(plan, findings).starts_with("Best tried: Sawmill + Chapel. ")
}

test "the answer goes by the whole year, to the tick" {
  plan = with_periods([("Fair", 1), ("Summer", 1000)])
  (at_the_fair, effect) =
    each((999, "It saves under 0.1 h a year."), (1000, "It doesn't improve on the present road."))

  findings = Study(
    present: trial(plan, [], [0, 7]),
    searched: [trial(plan, [0], [0, 0])],
    asked: trial(plan, [1], [at_the_fair, 6]),
  )

  expect answer(plan, findings) == "You asked about: Ford. {effect}"
}

test "a period's table has the arrangement that was asked about once, even if it ties" {
  plan = with_periods([("Summer", 1000), ("Fair", 1)])
  searched = [trial(plan, [0], [1, 5]), trial(plan, [1], [2, 4])]
  (asked, in_summer, at_the_fair) = each(
    (searched[0], "Barn", "Barn, Ford"),
    (searched[1], "Barn, Ford", "Barn, Ford"),
    (trial(plan, [0, 2], [1, 5]), "Barn, Barn + Gate", "Barn, Ford, Barn + Gate"),
    (trial(plan, [0, 1], [0, 0]), "Barn + Ford", "Barn + Ford"),
    (trial(plan, [0, 1], [3, 0]), "Barn, Barn + Ford", "Barn, Barn + Ford"),
  )

  findings = Study(present: trial(plan, [], [9, 9]), searched, asked)
  for period, names in [in_summer, at_the_fair] {
    expect contenders(findings, period).map(each => site_names(plan, each)).join(", ") == names
  }
}

test "a name can't add a line to the answer, or send codes to the terminal" {
  var plan = samples.larch_pass()
  plan.sites[1].name = "Quarry\n\u{1b}[2J"
  findings = Study(
    present: trial(plan, [], [400]),
    searched: [trial(plan, [0], [100])],
    asked: trial(plan, [1], [200]),
  )

  printed = summary(plan, findings)
  expect printed.lines().size == summary(samples.larch_pass(), findings).lines().size
  expect printed.contains("Quarry") and not printed.contains("\u{1b}")
}
