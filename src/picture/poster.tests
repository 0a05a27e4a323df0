import /src/drivers { Day, Sample }
import /src/samples
import /src/scenario { Site }
import ./audience
import ./viewer { Drawing }

test "both sides show the traffic that was simulated" {
  seed = each(0..12)
  var (plan, _) = samples.random_proposal(seed)
  plan.drive_on = if seed % 2 == 0 { :left } else { :right }
  days = drivers.draw_days(plan)
  findings = study.compare(plan, [Sample { days }], 1)
  best = findings.best()
  star = film.choose_star(plan, days, best.built) else panic("no traffic")
  picture = draw(plan, findings, 0, film.shoot(plan, days[star.day], star, best.built), 8.0)
  expect audience.watch(plan, picture.xml(), 8.0) == best.built
}

test "a viewer that can't animate shows the queue, the verdict and what the colours mean" {
  site = Site { name: "Halfway", at_m: 1000.0, direction: :outbound }
  plan = Scenario { ..samples.climb(100.0), sites: [site] }
  day = Day { outbound: samples.convoy(plan, [:camper, :car, :car]), inbound: [] }
  findings = study.compare(plan, [Sample { days: [day] }], 1)
  footage = film.shoot(plan, day, film.choose_star(plan, [day], [0]) else panic("no star"), [0])
  marks =
    Drawing(draw(plan, findings, 0, footage, 8.0).xml()).marks().sorted_by(mark => mark.window.x)
  expect marks.any(mark => mark.tag.name == "text" and mark.text == report.verdict(plan, findings))

  // The headings' colours are the key to the charts.
  headings = marks.filter(mark => mark.tag.name == "rect" and mark.point.y == panel_top)
  expect headings.map(mark => mark.fill) == [look.present_colour, look.new_colour]

  cars = marks.filter(mark => mark.has("href", "#shape-car")).map(mark => mark.fill)
  [free, queuing] =
    marks.filter(mark => mark.has("cy", "-5")).map(mark => mark.fill) else panic("no legend")
  expect cars == [queuing, queuing, free, free] and free != queuing
  expect marks.filter(mark => mark.text.ends_with("stuck behind")).map(mark => mark.text)
    == ["2 stuck behind", "Nobody stuck behind"]
}
