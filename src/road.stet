// The road as drivers in one direction meet it. Positions run from 0, where they enter.
import ./following { approach_speed }
import ./scenario { Direction, Scenario, Section }
import ./units
import ./vehicles { Kind }

// A driver's pace is a percentage of the typical speed for their vehicle. None is above this.
pub const top_pace = 110

// How much speed a vehicle loses each tick, on a hill that it can't take so fast.
const hill_fade = 150

// The speeds are a typical driver's, for each Kind.
pub data Stretch {
  start: Int,
  end: Int,
  sight: Size,
  hill_speeds: List<Int>,
  bend_speeds: List<Int>,
  exit_speeds: List<Int>,  // These leave room to brake for every later bend.
}

pub type Road {
  pub readonly stretches: List<Stretch>,
  pub readonly length: Int,
  pub readonly top_speed: Size,  // Nobody drives faster than this.
}
  claim every later in 0..@stretches.size {
    every earlier in 0..later { @stretches[earlier].start <= @stretches[later].start }
  }
  claim every stretch in @stretches {
    every speed in stretch.bend_speeds { speed * top_pace / 100 <= @top_speed }
  }

spec fn Stretch.is_laid_from(self, section: Section) -> Bool {
  @end - @start == units.from_metres(section.length_m)
    and @sight == units.from_metres(section.sight_m)
}

fn radius_m(section: Section) -> F64 { section.length_m / section.turn_degrees.abs().to_radians() }

pub fn Road.new(plan: Scenario, direction: Direction) -> Road {
  // The stretches are the planner's sections, end to end, in the order that drivers meet them.
  claim result.stretches.size == plan.road.size
  claim every index, stretch in result.stretches {
    section = plan.road[if direction is :outbound { index } else { plan.road.size - 1 - index }]
    stretch.is_laid_from(section)
      and stretch.end == (result.stretches.get(index + 1)?.start else result.length)
  }

  claim (result.stretches.first()?.start else result.length) == 0

  limit = plan.speed_limit_kmh
  sections = if direction is :outbound { plan.road } else { plan.road.reversed() }
  uphill = if direction is :outbound { 1.0 } else { -1.0 }
  length = sections.sum(section => units.from_metres(section.length_m))

  // This goes from the far end, because the speed out of a stretch depends on what follows it.
  var stretches = List<Stretch>(), end = length
  var exit_speeds = Kind.all.map(_ => units.from_kmh(limit))
  for index, section in reverse sections {
    invariant stretches.size == sections.size - index
    invariant end == sections[..index].sum(each => units.from_metres(each.length_m))
    invariant end == (stretches.last()?.start else length)
    invariant every rank, stretch in stretches {
      stretch.is_laid_from(sections[sections.size - 1 - rank])
        and stretch.end == (stretches.get(rank - 1)?.start else length)
    }

    invariant every stretch in stretches {
      every speed in stretch.bend_speeds { speed <= units.from_kmh(limit) }
    }

    invariant every nearer in 0..stretches.size {
      every further in 0..nearer { stretches[nearer].start <= stretches[further].start }
    }

    span = Size(units.from_metres(section.length_m))
    hill_speeds = Kind.all.map(kind => kind.hill_speed(uphill * section.grade_percent, limit))
    bend_speeds = Kind.all.map(kind => kind.bend_speed(radius_m(section), limit))
    sight = units.from_metres(section.sight_m)
    stretches.push(Stretch { start: end - span, end, sight, hill_speeds, bend_speeds, exit_speeds })
    for kind, edit speed in exit_speeds {
      speed = min(bend_speeds[kind], approach_speed(span, speed))
    }

    end -= span
  }

  Road {
    stretches: stretches.reversed(),
    length,
    top_speed: units.from_kmh(limit) * top_pace / 100,
  }
}

// How far ahead a driver can see.
pub fn Road.sight(self, position: Int) -> Int {
  // Nobody counts on road beyond what's described.
  claim position + result <= @length

  // Nobody sees further than the planner says for their stretch, or further into a later stretch
  // than they could from its start.
  claim every stretch in @stretches {
    if position < stretch.end {
      position + result <= max(position, stretch.start) + stretch.sight
    }
  }

  var horizon = @length
  for stretch in @stretches {
    if stretch.start >= horizon { break }
    if position < stretch.end {
      horizon = min(horizon, max(position, stretch.start) + stretch.sight)
    }
  }

  horizon - position
}

// The speed that a driver would choose next tick, with the road to themselves.
pub fn Road.free_speed(self, kind: Kind, pace: Int, position: Int, speed: Int) -> Int {
  claim result <= @top_speed

  (hill, bend) = @typical_speeds(kind, position)
  on_hill = (hill * pace / 100).clamp(speed - hill_fade, speed + kind.acceleration)

  // A driver who's above their own pace, after overtaking, comes down to it by ordinary braking.
  in_bend = min(max(bend * pace / 100, speed - following.braking), bend * top_pace / 100)
  min(on_hill, in_bend)
}

// The speed that a driver would like to be doing here.
pub fn Road.cruising_speed(self, kind: Kind, pace: Int, position: Int) -> Int {
  (hill, bend) = @typical_speeds(kind, position)
  min(hill, bend) * pace / 100
}

// What the hill allows, and what this bend and those ahead allow. The last stretch carries on past
// the end of the road.
fn Road.typical_speeds(self, kind: Kind, position: Int) -> (Int, Int) {
  stretch = @stretches[@stretches.partition_point(each => each.start <= position) - 1]
  var bend = stretch.bend_speeds[Int(kind)]
  exit = stretch.exit_speeds[Int(kind)]
  if exit < bend {
    bend = min(bend, approach_speed(stretch.end - position, exit))
  }

  (stretch.hill_speeds[Int(kind)], bend)
}
