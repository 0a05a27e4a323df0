// Where each vehicle in one direction is, and the record of how they came to be in that order.
// Nothing outside this module can move a vehicle, so its claims hold however the drivers behave.
//
// Vehicles are numbered from 0 as they enter. A place is an index into the order, from the front.
import ./overtaking { Pass }

pub type Whereabouts = in_lane | overtaking | aside | finished

pub type Action =
  | entered
  | pulled_out(needed: Int, clear: Int)
  | overtook(other: Int)
  | moved_back
  | pulled_in(site: Int)
  | rejoined(behind: Int?)  // This is none if nobody is ahead.
  | finished

pub data Event { tick: Int, vehicle: Int, position: Int, action: Action }

pub type Lane {
  pub readonly length: Int,
  pub readonly order: List<Int> = [],  // the vehicles on the road, including any that's overtaking
  pub readonly positions: List<Int> = [],  // each vehicle's front bumper
  pub readonly whereabouts: List<Whereabouts> = [],
  pub readonly events: List<Event> = [],
}
  claim @positions.size == @whereabouts.size
  claim every vehicle in @order { 0 <= vehicle < @positions.size }

  // None vanishes. Each vehicle that entered is on the road once, in a pullout, or past the far
  // end.
  claim @whereabouts.size == @events.count(event => event.action is :entered)
  claim every vehicle, state in @whereabouts {
    @order.count_of(vehicle) == if state is :in_lane | :overtaking { 1 } else { 0 }
  }
  claim every vehicle, state in @whereabouts {
    if state is :finished { @positions[vehicle] >= @length }
  }

  // The order is the real one on the road, and the record alone accounts for it.
  claim every back in 0..@order.size {
    every front in 0..back { @positions[@order[back]] <= @positions[@order[front]] }
  }
  claim @order == replay(@events)

  // Nobody has started overtaking with less clear road than they needed.
  claim every event in @events {
    if event.action is :pulled_out(needed, clear) { needed <= clear }
  }

// The order that someone would work out from the record, without seeing the road.
spec fn replay(events: [Event]) -> [Int] {
  event = events.last() else return []
  order_after(replay(events[..events.size - 1]), event.vehicle, event.action)
}

spec fn order_after(order: [Int], vehicle: Int, action: Action) -> [Int] {
  match action {
    :entered => order + [vehicle]
    :pulled_out(_, _) | :moved_back => order
    :overtook(other) => {
      at = order.find(vehicle) else return order
      if at == 0 or order[at - 1] != other { return order }
      order[..at - 1] + [vehicle, other] + order[at + 1..]
    }
    :pulled_in(_) | :finished => {
      at = order.find(vehicle) else return order
      order[..at] + order[at + 1..]
    }
    :rejoined(behind) => {
      ahead = behind else return [vehicle] + order
      at = order.find(ahead) else return order
      order[..at + 1] + [vehicle] + order[at + 1..]
    }
  }
}

pub fn Lane.new(length: Int) -> Lane { Lane { length } }

pub fn Lane.position_at(self, place: Int) -> Int { @positions[@order[place]] }

// The next vehicle comes on at the start of the road.
pub fn Lane.enter(edit self, tick: Int) {
  require @order.is_empty() or @position_at(@order.size - 1) >= 0

  vehicle = @positions.size
  @order.push(vehicle)
  @positions.push(0)
  @whereabouts.push(:in_lane)
  @events.push(Event { tick, vehicle, position: 0, action: :entered })
}

// A vehicle moves forward, and keeps its place.
pub fn Lane.drive(edit self, place: Int, to: Int) {
  require to >= @position_at(place)
  require place == 0 or to <= @position_at(place - 1)

  claim @position_at(place) == to

  @positions[@order[place]] = to
}

// A vehicle crosses to the other side of the road. Only `overtaking.plan` can make a Pass.
pub fn Lane.pull_out(edit self, place: Int, pass: Pass, tick: Int) {
  vehicle = @order[place]
  action = Action.pulled_out(pass.needed, pass.clear)
  @whereabouts[vehicle] = :overtaking
  @events.push(Event { tick, vehicle, position: @positions[vehicle], action })
}

pub fn Lane.move_back(edit self, vehicle: Int, tick: Int) {
  require @whereabouts[vehicle] is :overtaking

  @whereabouts[vehicle] = :in_lane
  @events.push(Event { tick, vehicle, position: @positions[vehicle], action: :moved_back })
}

// A vehicle that has pulled out draws level with the one ahead, and takes its place.
pub fn Lane.overtake(edit self, place: Int, tick: Int) {
  require @whereabouts[@order[place]] is :overtaking

  claim @order.get(place - 1) == old @order[place]

  vehicle = @order[place]
  other = @order[place - 1]
  position = @positions[other]
  @positions[vehicle] = position
  @order.swap(place - 1, place)
  @events.push(Event { tick, vehicle, position, action: :overtook(other) })
}

pub fn Lane.pull_in(edit self, place: Int, site: Int, tick: Int) {
  vehicle = @order.remove(place)
  @whereabouts[vehicle] = :aside
  @events.push(Event { tick, vehicle, position: @positions[vehicle], action: :pulled_in(site) })
}

// A vehicle moves forward inside a pullout.
pub fn Lane.roll(edit self, vehicle: Int, distance: Size) {
  require @whereabouts[vehicle] is :aside

  @positions[vehicle] += distance
}

// A vehicle comes out of a pullout, into the place that its position gives it.
pub fn Lane.rejoin(edit self, vehicle: Int, place: Int, tick: Int) {
  require @whereabouts[vehicle] is :aside
  require place == 0 or @positions[vehicle] <= @position_at(place - 1)
  require place == @order.size or @positions[vehicle] >= @position_at(place)

  action = Action.rejoined(@order.get(place - 1))
  @order.insert(place, vehicle)
  @whereabouts[vehicle] = :in_lane
  @events.push(Event { tick, vehicle, position: @positions[vehicle], action })
}

// The first vehicle leaves at the far end.
pub fn Lane.finish(edit self, tick: Int) {
  require @position_at(0) >= @length

  vehicle = @order.remove(0)
  @whereabouts[vehicle] = :finished
  @events.push(Event { tick, vehicle, position: @positions[vehicle], action: :finished })
}
