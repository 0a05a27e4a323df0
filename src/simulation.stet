// One day's traffic in both directions, from the first arrival until the last driver has left.
import ./drivers { Day }
import ./road { Road }
import ./scenario { Direction, Scenario }
import ./stream { Stream }

pub type Simulation {
  pub readonly outbound: Stream,
  pub readonly inbound: Stream,
  pub readonly tick: Int = 0,  // the next tick to run
}

pub fn Simulation.new(plan: Scenario, day: Day) -> Simulation {
  Simulation {
    outbound: Stream(Road(plan, :outbound), day.outbound),
    inbound: Stream(Road(plan, :inbound), day.inbound),
  }
}

pub fn Simulation.stream(self, direction: Direction) -> read Stream {
  if direction is :outbound { @outbound } else { @inbound }
}

pub fn Simulation.is_over(self) -> Bool { @outbound.is_over() and @inbound.is_over() }

pub fn Simulation.step(edit self) {
  @outbound.decide(@inbound, @tick)
  @inbound.decide(@outbound, @tick)
  @outbound.advance(@tick)
  @inbound.advance(@tick)
  @tick += 1
}

pub fn run(plan: Scenario, day: Day) -> Simulation {
  var traffic = Simulation(plan, day)
  while not traffic.is_over() { traffic.step() }
  traffic
}
