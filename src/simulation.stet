// One day's traffic in both directions, from the first arrival until the last driver has left.
import ./drivers { Day, Driver }
import ./lane { Lane }
import ./road { Road }
import ./scenario { Direction, Scenario }
import ./stream { Stream }

pub type Simulation {
  pub readonly outbound: Stream,
  pub readonly inbound: Stream,
  pub readonly tick: Int = 0,  // the next tick to run
}

// `built` has the indexes of the candidate sites that have a pullout.
pub fn Simulation.new(plan: Scenario, day: Day, built: [Int]) -> Simulation {
  Simulation {
    outbound: Stream(plan, :outbound, day.outbound, built),
    inbound: Stream(plan, :inbound, day.inbound, built),
  }
}

pub fn Simulation.stream(self, direction: Direction) -> read Stream {
  if direction is :outbound { @outbound } else { @inbound }
}

pub fn Simulation.is_over(self) -> Bool { @outbound.is_over() and @inbound.is_over() }

pub fn Simulation.step(edit self) {
  // There's no way to pull out but the one that's proved to have clear road.
  claim never uses Lane.pull_out except [Stream.start_overtakes]

  // Drivers judge that against the traffic in the other direction, before either has moved.
  claim before Stream.start_overtakes(own, oncoming, _) {
    seen = (own.lane.positions, oncoming.lane.positions)
    (outbound, inbound) = (old @outbound.lane.positions, old @inbound.lane.positions)
    seen == (outbound, inbound) or seen == (inbound, outbound)
  }

  @outbound.decide(@inbound, @tick)
  @inbound.decide(@outbound, @tick)
  @outbound.advance(@tick)
  @inbound.advance(@tick)
  @tick += 1
}

pub fn run(plan: Scenario, day: Day, built: [Int]) -> Simulation {
  // Every one of the day's drivers gets to the far end.
  claim got_through(result.outbound, day.outbound) and got_through(result.inbound, day.inbound)

  // Each of them drives the planner's road, in their own direction.
  claim result.outbound.road == Road(plan, :outbound)
    and result.inbound.road == Road(plan, :inbound)

  var traffic = Simulation(plan, day, built)
  while not traffic.is_over() { traffic.step() }

  traffic
}

spec fn got_through(traffic: Stream, arrivals: [Driver]) -> Bool {
  traffic.drivers == arrivals
    and traffic.lane.positions.size == arrivals.size
    and every position in traffic.lane.positions { position >= traffic.road.length }
}
