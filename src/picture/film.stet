// Chooses one slow vehicle's trip, and records the traffic around it on both versions of the road.
// A frame is a tick, counted from when that vehicle arrives.
import /src/drivers { Day, Sample }
import /src/lane { Whereabouts }
import /src/scenario { Direction, Scenario }
import /src/simulation { Simulation }
import /src/stream { Stream }
import /src/study { Study }
import /src/units { second }
import /src/vehicles { Kind }

// The film runs on for this long after the trip, to let its queue leave.
const closing_frames = 20 * second

// The vehicle that the film follows.
pub data Star { day: Int, direction: Direction, vehicle: Int, kind: Kind, arrival: Int }

// `at_m` is the middle of the vehicle, measured as the planner measures sites.
pub data Shot { at_m: F64, state: Whereabouts, is_queuing: Bool }

// One vehicle, with a shot for each frame that it's in.
pub data Track {
  direction: Direction,
  kind: Kind,
  is_star: Bool,
  first_frame: Int,
  shots: List<Shot>,
}

pub type Status = driving(queue: Int) | aside | arrived

// One version of the road. `statuses` has the star's for each frame.
pub data Reel { built: List<Int>, tracks: List<Track>, statuses: List<Status> }

pub data Film { star: Star, frames: Int, present: Reel, proposed: Reel }

// Of the periods where somebody arrives, this is the first where the shown arrangement saves most.
pub fn choose_period(year: [Sample], findings: Study) -> Int? {
  periods = List.filled_by(year.size, index => index).filter(index => year[index].has_drivers())
  periods.max_by(period => findings.gain_in(findings.shown(), period))
}

data Audition { star: Star, new_stops: Int, holding_ticks: Int }

table appeal(kind: Kind) -> Int {
  :camper            => 2
  :lorry or :tractor => 1
  :car               => 0
}

// The film should show the new pullouts in use, and a queue behind a slow vehicle.
fn Audition.merit(self) -> (Bool, Bool, Int, Int) {
  (@new_stops > 0, @holding_ticks > 0, appeal(@star.kind), @new_stops)
}

// Of the most suitable drivers, this picks the one whose queue on the present road is the median,
// so that the meeting isn't shown a freak. Returns none if nobody ever arrives.
pub fn choose_star(plan: Scenario, days: [Day], built: [Int]) -> Star? {
  var auditions = List<Audition>()
  for index, day in days {
    present = simulation.run(plan, day, [])
    proposed = simulation.run(plan, day, built)
    for direction in Direction.all {
      traffic = present.stream(direction)
      stops = count_stops(proposed.stream(direction), built)
      for vehicle, driver in traffic.drivers {
        auditions.push(Audition {
          star: Star { day: index, direction, vehicle, kind: driver.kind, arrival: driver.arrival },
          new_stops: stops[vehicle],
          holding_ticks: traffic.trips[vehicle].holding_ticks,
        })
      }
    }
  }

  top = try auditions.map(each => each.merit()).max()
  finalists = auditions.filter(each => each.merit() == top).sorted_by(each => each.holding_ticks)
  finalists[finalists.size / 2].star
}

// How many of these sites each driver stopped at.
fn count_stops(traffic: Stream, sites: [Int]) -> List<Int> {
  var stops = List.filled(traffic.drivers.size, 0)
  for event in traffic.lane.events {
    if event.action is :pulled_in(site) and sites.has(site) { stops[event.vehicle] += 1 }
  }

  stops
}

// Runs the star's day on both roads, side by side.
pub fn shoot(plan: Scenario, day: Day, star: Star, built: [Int]) -> Film {
  var present = Camera(plan, day, []), proposed = Camera(plan, day, built), closing = 0
  while closing < closing_frames {
    present.step(star)
    proposed.step(star)
    if present.statuses.last() == :arrived and proposed.statuses.last() == :arrived { closing += 1 }
  }

  Film {
    star,
    frames: present.statuses.size,
    present: present.reel([]),
    proposed: proposed.reel(built),
  }
}

type Camera {
  traffic: Simulation,
  tracks: Map<(Direction, Int), Track> = Map(),
  statuses: List<Status> = [],
}

fn Camera.new(plan: Scenario, day: Day, built: [Int]) -> Camera {
  Camera { traffic: Simulation(plan, day, built) }
}

fn Camera.reel(self, built: [Int]) -> Reel {
  Reel { built, tracks: @tracks.values(), statuses: @statuses }
}

fn Camera.step(edit self, star: Star) {
  frame = @traffic.tick - star.arrival
  @traffic.step()
  if frame < 0 { return }

  @statuses.push(status(@traffic.stream(star.direction), star.vehicle))
  for direction in Direction.all {
    traffic = @traffic.stream(direction)
    for vehicle, state in traffic.lane.whereabouts {
      if state is :finished { continue }
      edit track = @tracks.get_or_insert_by((direction, vehicle), () => Track {
        direction,
        kind: traffic.drivers[vehicle].kind,
        is_star: direction == star.direction and vehicle == star.vehicle,
        first_frame: frame,
        shots: [],
      })

      middle = (traffic.front(vehicle) + traffic.rear(vehicle)) / 2
      track.shots.push(Shot {
        at_m: units.to_metres(
          if direction is :outbound { middle } else { traffic.road.length - middle }
        ),
        state,
        is_queuing: traffic.trips[vehicle].held_up_by is not none,
      })
    }
  }
}

fn status(traffic: Stream, vehicle: Int) -> Status {
  if traffic.lane.order.find(vehicle) is some(place) {
    return :driving(traffic.queue_behind(place))
  }

  match traffic.lane.whereabouts.get(vehicle) {
    none => :driving(0)  // It's waiting to enter.
    some(:finished) => :arrived
    some(_) => :aside
  }
}

pub fn Reel.star_track(self) -> read Track {
  @tracks.first_where(track => track.is_star) else panic("the film covers the star's whole trip")
}

// The frame to show in a viewer that can't animate, which is where the two queues differ most.
pub fn Film.still_frame(self) -> Int {
  var still = 0, widest = (Int.min_value(), 0)
  for frame in 0..@frames {
    (:driving(before), :driving(after)) =
      (@present.statuses[frame], @proposed.statuses[frame]) else continue
    if (before - after, before) > widest {
      widest = (before - after, before)
      still = frame
    }
  }

  still
}
