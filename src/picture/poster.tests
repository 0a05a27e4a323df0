import random
import /src/drivers { Day, Sample }
import /src/samples
import /src/scenario { Site }
import ./audience
import ./geometry { Area }
import ./reader { squeezed }
import ./viewer { Drawing, Mark, phrases, texts }

test "both sides show the traffic that was simulated" {
  seed = each(0..12)
  var (plan, _) = samples.random_proposal(seed)
  plan.drive_on = if seed % 2 == 0 { :left } else { :right }
  days = drivers.draw_days(plan)
  findings = study.compare(plan, [Sample { days }], 1)
  best = findings.best()
  star = film.choose_star(plan, days, best.built) else panic("no traffic")
  picture = draw(plan, findings, 0, film.shoot(plan, days[star.day], star, best.built), 8.0)
  expect audience.watch(plan, picture.xml(), 8.0) == best.built
}

test "a viewer that can't animate shows the queue, the verdict and what the colours mean" {
  plan = samples.blind_climb_with(samples.halfway)
  day = Day { outbound: samples.convoy(plan, [:camper, :car, :car]), inbound: [] }
  findings = study.compare(plan, [Sample { days: [day] }], 1)
  footage = film.shoot(plan, day, film.choose_star(plan, [day], [0]) else panic("no star"), [0])
  marks =
    Drawing(draw(plan, findings, 0, footage, 8.0).xml()).marks().sorted_by(mark => mark.window.x)
  expect phrases(marks).has(report.verdict(plan, findings))

  // The headings' colours are the key to the charts.
  headings = marks.filter(mark => mark.tag.name == "rect" and mark.point.y == panel_top)
  expect headings.map(mark => mark.fill) == [look.present_colour, look.new_colour]

  cars = marks.filter(mark => mark.has("href", "#shape-car")).map(mark => mark.fill)
  [free, queuing] =
    marks.filter(mark => mark.has("cy", "-5")).map(mark => mark.fill) else panic("no legend")
  expect cars == [queuing, queuing, free, free] and free != queuing
  expect marks.filter(mark => mark.text.ends_with("stuck behind")).map(mark => mark.text)
    == ["2 stuck behind", "Nobody stuck behind"]
}

// A picture of these periods, of which the first gains and the rest each lose `extra_ticks` more.
// Someone asks about sites with the `asked` names, which do the same as the best.
fn yearly_marks(names: [Text], extra_ticks: Int, asked: [Text] = []) -> List<Mark> {
  var plan = samples.with_periods(List.filled_by(names.size, index => (names[index][..], 100)))
  lost = List.filled_by(names.size, index => if index == 0 { 0 } else { 7200 + extra_ticks })
  built = List.filled_by(asked.size, index => plan.sites.size + index)
  plan.sites.extend(asked.map(name => Site { name, at_m: 100.0, direction: :inbound }))
  findings = Study(
    present: samples.trial(plan, [], List.filled(names.size, 7200)),
    searched: [samples.trial(plan, [0], lost)],
    asked: if asked.is_empty() { none } else { samples.trial(plan, built, lost) },
  )

  still(plan, findings)
}

// The picture of these findings, with a film of a lone camper.
fn still(plan: Scenario, findings: Study) -> List<Mark> {
  day = Day { outbound: samples.convoy(plan, [:camper]), inbound: [] }
  star = film.choose_star(plan, [day], findings.shown().built) else panic("no star")
  footage = film.shoot(plan, day, star, findings.shown().built)
  Drawing(draw(plan, findings, 0, footage, 8.0).xml()).marks()
}

test "the year's verdict heads the picture, with a warning only if a best is worse in some period" {
  (extra_ticks, verdict, next) = each(
    (0, "Best tried: Barn. It saves 100.0 h a year, ", "The present road — Summer"),
    (
      72,
      "Best tried: Barn. It saves 99.0 h a year, ",
      "It's worse than the present road in: <Fair>.",
    ),
    (7200, "No arrangement", "The present road — Summer"),
  )

  lines = phrases(yearly_marks(["Summer", "<Fair>"], extra_ticks))
  expect lines[1].starts_with(verdict) and lines[2] == next
}

test "the answer goes under the verdict and any warning, and its sites head the right side" {
  (extra_ticks, above, effect) = each(
    (0, "Best tried: Barn.", "It saves 100.0 h a year."),
    (72, "It's worse", "It saves 99.0 h a year."),
    (7200, "No arrangement", "It doesn't improve on the present road."),
  )

  marks = yearly_marks(["Summer", "Fair"], extra_ticks, asked: ["<Ox>", "Well"])
  lines = phrases(marks.sorted_by(mark => mark.point.y))
  at = lines.find_where(line => line.starts_with(above)) else panic("no verdict")
  expect lines[at + 1..at + 4] == [
    "You asked about: <Ox> + Well. {effect}",
    "The present road — Summer",
    "With pullouts at <Ox> + Well — Summer",
  ]
}

test "the headings count the sites that were asked about, if their names would be too small" {
  marks = yearly_marks(["Summer"], 0, asked: List.filled_by(8, index => "Field gate {index}"))
  expect marks.map(mark => mark.text).filter(text => text.contains("the 8 sites")) == [
    "With pullouts at the 8 sites that you asked about — Summer",
    "What each period gains or loses a year with the 8 sites that you asked about",
  ]
}

test "however many periods and sites there are, their words are full size, apart and on the page" {
  names = List.filled_by(each(1, 2, 7, 8, 40), index => "Weekend mornings in season {index}")
  asked = List.filled_by(each(0, 30), index => "Field gate {index}")
  marks = yearly_marks(names, 72, asked)
  [_, _, right, bottom] = (marks[0].tag.get("viewbox") else "").words()
      .filter_map(word => word.to_float())
    else panic("no view box")

  // The film and the first three charts, from their headings down.
  top = marks.first_where(
    mark => mark.tag.name == "rect" and mark.fill == look.present_colour
  )?.point.y else panic("no heading")

  card = marks.first_where(mark => mark.has("width", "501")) else panic("no chart")
  foot = reader.box(card).bottom
  var taken: List<Area> = [Area { left: 0.0, top, right, bottom: foot }], seen = ""
  for mark in marks {
    if not mark.is_text() or top + 20.0 < mark.point.y < foot { continue }

    area = mark.area()
    expect mark.font.size >= 14.0 and Area { left: 0.0, top: 0.0, right, bottom }.contains(area)
    expect not taken.any(other => other.overlaps(area))
    taken.push(area)
    seen.add("{mark.text} ")
  }

  expect seen.contains("{names[0]} gains 100.0 h") and seen.contains(names[1..].join(", "))
  expect names[1..].all(name => seen.contains("{name} loses 1.0 h"))
  expect seen.contains(asked.join(" + "))
}

fn mill_hill_with(names: [Str]) -> Scenario {
  var plan = samples.mill_hill()
  for index, name in names { plan.sites[index].name = name }
  plan
}

test "the ranking's names are whole and clear of the bars, in capitals or seven to a row" {
  (plan, most) = each(
    (mill_hill_with(["WOODMAN'S BARN", "MEADOW CROSSING", "COMMON GATE"]), 2),
    (samples.larch_pass(), 7),
  )

  findings = study.compare(plan, drivers.draw_year(plan), most)
  reader.check_ranking(plan, findings, still(plan, findings))
}

test "a name in capitals stays inside both maps" {
  (ford, gate) = each(("MEADOW CROSSING", "COMMON GATE"), ("Ford", "Gate"))
  plan = mill_hill_with(["MEADOW CROSSING SOUTH", ford, gate])
  maps = reader.read_maps(still(plan, study.compare(plan, drivers.draw_year(plan), 2)))
  expect maps.map(names => plan.sites.all(site => names.has(squeezed(site.name)))) == [true, true]
}

const alphabets: List<Text> = [
  "abcdefghijklmnopqrstuvwxyz     ",
  "ABCDEFGHIJKLMNOPQRSTUVWXYZ'    ",
  "0123456789!#$%&()*+,-./:;<=>?[]_~ ",
  "WMwm@",
  "山道峠",
]

fn random_name(edit rng: random.Rng, longest: Int) -> Text {
  letters = alphabets[rng.below(alphabets.size)].char_list()
  var name = "A"
  for _ in 0..rng.below(longest) { name.push_char(letters[rng.below(letters.size)]) }
  name
}

// Up to 16 sites with any names, and made-up results. Some are at the ends, or at the same place.
fn random_findings(seed: Int, longest_name: Int) -> (Scenario, Study) {
  var rng = random.new(seed)
  var plan = Scenario {
    ..samples.with_periods([("Summer", 8000)]),
    road: samples.random_road(seed).road,
  }

  length = plan.length_m()
  plan.sites = List.filled_by(rng.between(1, 16), _ => {
    share = if rng.chance(0.3) { F64(rng.below(3)) / 2.0 } else { rng.float() }
    Site {
      name: random_name(edit rng, longest_name),
      at_m: 20.0 + share * (length - 40.0),
      direction: :inbound,
    }
  })

  indexes = List.filled_by(plan.sites.size, index => index)
  var arrangements = indexes.map(index => List.filled(1, index))
  for index in indexes {
    arrangements.push_unique(indexes.filter(other => other == index or rng.chance(0.4)))
  }

  searched = arrangements.map(built => samples.trial(plan, built, [rng.below(9000)]))
  asked = if rng.chance(0.5) { rng.choice(searched) } else { none }
  (plan, Study(samples.trial(plan, [], [7200]), searched, asked))
}

test "whatever the sites are called, each row of the ranking can be read" {
  (plan, findings) = random_findings(each(0..20), longest_name: each(12, 40, 300))
  reader.check_ranking(plan, findings, still(plan, findings))
}

test "whatever the sites are called, the maps' names stay inside, and include a new pullout's" {
  (plan, findings) = random_findings(each(0..20), longest_name: each(12, 40, 300))
  names = reader.read_maps(still(plan, findings))[1]
  expect findings.shown().built.any(index => {
    whole = squeezed(plan.sites[index].name)
    names.has(whole)
      or names.any(
        name => name.strip_suffix("…") is some(start)
          and start.char_count() >= 40
          and whole.starts_with(start)
      )
  })
}

fn six_sites() -> Scenario {
  var plan = samples.mill_hill()
  for (name, at_m) in [("Chapel", 1000.0), ("Quarry gate", 1100.0), ("Viewpoint", 1400.0)] {
    plan.sites.push(Site { name, at_m, direction: :outbound })
  }

  plan
}

fn a_site_near_the_end() -> Scenario {
  var plan = samples.larch_pass()
  plan.sites.retain(site => site.name is "Chapel" | "Viewpoint")
  plan.sites[1].at_m = 3650.0
  plan
}

test "a site has its name and figure, among others, near an end or with a long name" {
  long_name = "Lay-by opposite the old sawmill, below the gate"
  plan = each(six_sites(), a_site_near_the_end(), mill_hill_with(["Barn", "Ford", long_name]))
  findings = study.compare(plan, drivers.draw_year(plan), 2)
  page = still(plan, findings)
  expect reader.read_maps(page).all(names => plan.sites.all(site => names.has(squeezed(site.name))))
  expect reader.unlabelled_sites(plan, findings, page) == []
}

test "whatever the sites are called, and wherever they are, each dot is joined to its own label" {
  (plan, findings) = random_findings(each(0..20), longest_name: each(12, 40, 300))
  reader.check_sites(plan, findings, still(plan, findings))
}

test "the verdict is whole and full size, however many sites are in the best" {
  (plan, findings) = random_findings(each(0..10), longest_name: 40)
  lines =
    texts(still(plan, findings))[1..].chunks_by(mark => mark.fill == ink).map(run => copy run)[0]
  expect lines.all(line => line.font.size >= 19.0 and line.area().right < width)
  expect squeezed(phrases(lines).join("")) == squeezed(report.verdict(plan, findings))
}
