// The planner's description of the road, its traffic and the sites, in the planner's own units.
//
// The ranges are far wider than any real road needs. They catch slips, and keep the simulation's
// whole numbers from overflowing.
import json { Json }

const hours_in_a_year = 8760

pub type Name = Text where not it.is_blank(), "can't be blank"
pub type Metres = F64 where 1.0 <= it <= 1_000_000.0, "must be 1 to 1000000"
pub type Grade = F64 where -50.0 <= it <= 50.0, "must be -50 to 50"
pub type Turn = F64 where -360.0 <= it <= 360.0, "must be -360 to 360"
pub type SpeedLimit = F64 where 5.0 <= it <= 200.0, "must be 5 to 200"
pub type PerHour = F64 where 0.0 <= it <= 3600.0, "must be 0 to 3600"
pub type GapSeconds = F64 where 0.5 <= it <= 10.0, "must be 0.5 to 10"
pub type Count = Int where 1 <= it <= 10_000
pub type HoursAYear = Int where 1 <= it <= hours_in_a_year, "must be 1 to 8760"

// Outbound traffic drives the road in the order that it's described.
pub type Direction = outbound | inbound
pub type Side = left | right

// A piece of road with one grade, one curvature and one sight distance. A positive grade climbs and
// a positive turn goes left, for outbound traffic.
pub data Section {
  length_m: Metres,
  sight_m: Metres,
  grade_percent: Grade = 0.0,
  turn_degrees: Turn = 0.0,
}

// The average number of vehicles an hour in one direction.
pub data Flow {
  cars: PerHour = 0.0,
  campers: PerHour = 0.0,
  lorries: PerHour = 0.0,
  tractors: PerHour = 0.0,
}

pub data GapRange { min: GapSeconds, max: GapSeconds } where min <= max, "min is above max"
pub data QueueRange { min: Count, max: Count } where min <= max, "min is above max"

// A part of the year with traffic of its own.
pub data Period {
  name: Name,
  hours_a_year: HoursAYear,
  outbound: Flow = Flow {},
  inbound: Flow = Flow {},
}

// `periods` takes the place of `outbound` and `inbound`.
pub data Traffic {
  outbound: Flow? = none,
  inbound: Flow? = none,
  periods: List<Period>? = none,
  minutes: Count = 60,
  days: Count = 10,
  seed: Int = 1,
  gap_seconds: GapRange = GapRange { min: 1.2, max: 2.4 },
  pull_aside_queue: QueueRange = QueueRange { min: 2, max: 4 },
}

// A place for a pullout. `at_m` is its middle, measured from the start of the first section.
pub data Site {
  name: Name,
  at_m: Metres,
  direction: Direction,
  spaces: Count = 1,
  exists: Bool = false,
}

pub data Scenario {
  name: Name,
  from: Name = "Start",
  to: Name = "End",
  speed_limit_kmh: SpeedLimit,
  drive_on: Side = :right,
  road: List<Section>,
  traffic: Traffic,
  sites: List<Site>,
}

pub Scenario is Json
pub Traffic is Json { null_is_none = false }

pub data Invalid { message: Text }

// Reads a description, and refuses one that makes no sense as a whole.
pub fn parse(source: [u8]) -> Scenario {
  scenario = json.decode_strict<Scenario>(source) catch e { fail Invalid { message: "{e}" } }
  if scenario.problem() is some(message) { fail Invalid { message } }
  scenario
}

fn Scenario.problem(self) -> Text? {
  if @road.is_empty() { return "the road needs at least one section" }
  if @sites.all(site => site.exists) { return "there's no candidate site to test" }

  length = @length_m()
  for index, site in @sites {
    if site.start_m() < 0.0 or site.end_m() > length {
      return "{site.name} would run from {site.start_m()} m to {site.end_m()} m, "
        + "but the road runs from 0 m to {length} m"
    }

    for earlier in @sites[..index] {
      if earlier.name == site.name { return "two sites are named {site.name}" }
      if earlier.overlaps(site) {
        return "{earlier.name} and {site.name} overlap on the same side of the road"
      }
    }
  }

  @traffic.problem()
}

fn Traffic.problem(self) -> Text? {
  periods = try @periods
  if @outbound is not none or @inbound is not none {
    return "traffic can't have periods beside outbound or inbound"
  }

  if periods.is_empty() { return "periods needs at least one period" }

  var names = Set<Text>()
  for period in periods {
    if not names.add(period.name) { return "two periods are named {period.name}" }
  }

  hours = periods.sum(period => period.hours_a_year)
  if hours > hours_in_a_year {
    return "the periods total {hours} hours, but a year has {hours_in_a_year}"
  }

  none
}

// The indexes of the candidates with these names, in the description's order.
pub fn Scenario.find_candidates(self, names: [Text]) -> List<Int> {
  // Any number of candidates can be named, once each, and nothing else can.
  claim succeeds == every name in names {
    @is_candidate(name) and names.count(other => other == name) == 1
  }

  claim if succeeds {
    (every index, site in @sites { result.has(index) == names.has(site.name) })
      and (every index in result { @sites.get(index)?.exists == false })
      and every later in 1..result.size { result[later - 1] < result[later] }
  }

  // Sorting keeps even the refusal from depending on the names' order.
  sorted = names.sorted()
  if @naming_problem(sorted) is some(message) { fail Invalid { message } }
  List.filled_by(@sites.size, index => index).filter(index => sorted.has(@sites[index].name))
}

spec fn Scenario.is_candidate(self, name: Str) -> Bool {
  (any site in @sites { site.name == name }) and every site in @sites {
    if site.name == name { not site.exists }
  }
}

pub proof fn order_of_names_is_ignored(plan: Scenario, names: [Text], shuffled: [Text]) {
  require is_permutation(names, shuffled)

  claim plan.candidates_or_none(names) == plan.candidates_or_none(shuffled)

  permutation_sorted(names.sorted(), shuffled.sorted(), (first, second) => first < second)
}

fn Scenario.candidates_or_none(self, names: [Text]) -> List<Int>? {
  @find_candidates(names) catch _ { return none }
}

fn Scenario.naming_problem(self, names: [Text]) -> Text? {
  for name in names {
    if not @sites.any(site => site.name == name) { return "there's no site named {name}" }
    if @sites.any(site => site.name == name and site.exists) {
      return "{name} already exists, so it isn't a candidate"
    }

    if names.count(other => other == name) > 1 { return "{name} is named more than once" }
  }

  none
}

// Is none for a description with just one pattern of traffic. That's studied as if it were a single
// period, at index 0, but has no name or hours to show.
pub fn Scenario.periods(self) -> [Period]? { @traffic.periods }

// The description with this period as its only traffic.
pub fn Scenario.during(self, period: Period) -> Scenario {
  claim identical(result.traffic.outbound, some(period.outbound))
    and identical(result.traffic.inbound, some(period.inbound))
    and result.traffic.periods is none

  // The road, the seed and every other setting stay as they are.
  claim identical(self, Scenario {
    ..result,
    traffic: Traffic {
      ..result.traffic,
      outbound: @traffic.outbound,
      inbound: @traffic.inbound,
      periods: @traffic.periods,
    },
  })

  traffic = Traffic {
    ..@traffic,
    outbound: period.outbound,
    inbound: period.inbound,
    periods: none,
  }

  Scenario { ..self, traffic }
}

// Sums of decimals are inexact, so they're rounded to the millimetre before they're compared.
fn rounded(metres: F64) -> F64 { metres.round_to(3) }

pub fn Scenario.length_m(self) -> F64 { rounded(@road.sum(section => section.length_m)) }

pub fn Scenario.destination(self, direction: Direction) -> Str {
  match direction {
    :outbound => @to
    :inbound => @from
  }
}

// A pullout has room to slow down in, and then a space for each vehicle that fits the longest.
fn Site.length_m(self) -> F64 { 25.0 + 15.0 * F64(@spaces) }

pub fn Site.start_m(self) -> F64 { rounded(@at_m - @length_m() / 2.0) }
pub fn Site.end_m(self) -> F64 { rounded(@at_m + @length_m() / 2.0) }

fn Site.overlaps(self, other: Site) -> Bool {
  @direction == other.direction and @start_m() < other.end_m() and other.start_m() < @end_m()
}
