import /src/drivers
import /src/samples
import ./audience

test "both sides show the traffic that was simulated" {
  seed = each(0..12)
  var (plan, _) = samples.random_proposal(seed)
  plan.drive_on = if seed % 2 == 0 { :left } else { :right }
  days = drivers.draw_days(plan)
  findings = study.compare(plan, days, 1)
  best = findings.best()
  star = film.choose_star(plan, days, best.built) else panic("no traffic")
  picture = draw(plan, findings, film.shoot(plan, days[star.day], star, best.built), 8.0)
  expect audience.watch(plan, picture.xml(), 8.0) == best.built
}
