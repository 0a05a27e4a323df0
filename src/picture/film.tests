import /src/road { Road }
import /src/samples { blind_climb_with, convoy, halfway }
import /src/scenario { Site }

fn camper_and_cars(cars: Size) -> Day {
  kinds = List.filled(1, Kind.camper) + List.filled(cars, Kind.car)
  Day { outbound: convoy(blind_climb_with(halfway), kinds), inbound: [] }
}

// The slowest driver of this kind, who pulls aside for two of the quickest cars.
fn unhurried(kind: Kind) -> Day {
  plan = blind_climb_with(halfway)
  var line = convoy(plan, [kind, :car, :car])
  for index, edit driver in line {
    driver.pace = if index == 0 { 90 } else { 110 }
    driver.alone_ticks = drivers.time_alone(Road(plan, :outbound), driver.kind, driver.pace)
  }

  Day { outbound: line, inbound: [] }
}

test "the film is of the first period that gains most, but never of one with no drivers" {
  plan = samples.with_periods([("Night", 5000), ("Morning", 100), ("Evening", 300)])
  busy = Sample { days: [camper_and_cars(2)] }
  year = [Sample { days: [Day { outbound: [], inbound: [] }] }, busy, busy]
  (morning, evening, chosen) = each((60, 90, 1), (70, 90, 1), (80, 90, 2), (140, 110, 2))
  findings = Study(present: samples.trial(plan, [], [0, 100, 100]), searched: [
    samples.trial(plan, [0], [0, morning, evening]),
  ])

  expect choose_period(year, findings) == chosen
  expect choose_period(year[..1], findings) is none

  // The same goes for an arrangement that's asked about, wherever the best gains most.
  best = samples.trial(plan, [1], each([0, 0, 100], [0, 100, 0]))
  expect choose_period(year, Study(findings.present, [best], asked: findings.ranking[0])) == chosen
}

test "the star has the middling queue of those who pull aside" {
  days = [6, 0, 1, 2, 4, 1].map(cars => camper_and_cars(cars))
  expect choose_star(blind_climb_with(halfway), days, [0])
    == Star { day: 4, direction: :outbound, vehicle: 0, kind: :camper, arrival: 0 }
  expect choose_star(blind_climb_with(halfway), [Day { outbound: [], inbound: [] }], [0]) is none
}

test "the star is a camper with a queue, rather than a lorry or a camper without one" {
  plan = blind_climb_with(halfway)
  lorry = Day { outbound: convoy(plan, [:lorry, :car]), inbound: [] }
  days = [lorry, camper_and_cars(0), camper_and_cars(1), camper_and_cars(0), lorry]
  expect choose_star(plan, days, [0])?.day == 2
}

test "the star is a tractor that pulls aside, although more unhurried cars do" {
  plan = blind_climb_with(halfway)
  days = [unhurried(:car), unhurried(:tractor), unhurried(:car)]
  expect choose_star(plan, days, [0])?.kind == :tractor
}

test "the star is a car only if nothing slower pulls aside" {
  kinds = [each(Kind.all), each(Kind.all), each(Kind.all)]
  star = choose_star(blind_climb_with(halfway), kinds.map(kind => unhurried(kind)), [0])
  expect (star?.kind == :car) == kinds.all(kind => kind is :car)
  expect (star?.kind == :camper) == kinds.has(:camper)
}

test "the star uses the most new pullouts, and one that exists already doesn't count" {
  var plan = blind_climb_with(halfway)
  exists = each(false, true)
  plan.sites.push(Site { name: "Top", at_m: 1800.0, direction: :outbound, exists })

  // On the first day, a second queue forms after the camper's first stop.
  var days = [4, 2, 3].map(cars => camper_and_cars(cars))
  for edit driver in days[0].outbound[3..] { driver.arrival += 90 * second }
  days.push(camper_and_cars(6))
  star = choose_star(plan, days, [0, 1][..if exists { 1 } else { 2 }])
  expect star?.day == if exists { 2 } else { 0 }
}

test "the film shows the queue build on both roads, and clear on one" {
  (plan, day) = (blind_climb_with(halfway), camper_and_cars(2))
  film = shoot(plan, day, choose_star(plan, [day], [0]) else panic("no star"), [0])
  var present = copy film.present.statuses, proposed = copy film.proposed.statuses
  present.dedup()
  proposed.dedup()
  expect present == [:driving(0), :driving(1), :driving(2), :arrived]
  expect proposed == [:driving(0), :driving(1), :driving(2), :aside, :driving(0), :arrived]

  expect film.present.tracks.size == 3 and film.proposed.tracks.size == 3
  expect film.present.star_track().shots.size == day.outbound[0].alone_ticks
  expect film.present.statuses[film.still_frame()] == :driving(2)
  expect film.proposed.statuses[film.still_frame()] == :driving(0)
}
