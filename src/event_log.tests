// These tests read the saved record back, and follow the traffic by it.
import ./samples { random_proposal }
import ./simulation { Simulation }
import ./stream { Stream }

data Row { time_s: F64, vehicle: Int, kind: Text, driven_m: F64, event: Text, detail: Text }

fn number(cell: Str) -> F64 { cell.to_float() else panic("{cell} isn't a number") }

// The rows for one direction, on one day of one road.
fn rows_for(sheet: [List<Text>], road: Str, day: Int, direction: Direction) -> List<Row> {
  expect sheet[0].join(",") == "road,day,direction,time_s,vehicle,kind,driven_m,event,detail"
  wanted = sheet.filter(cells => cells[..3].join(",") == "{road},{day},{direction}")
  wanted.map(cells => Row {
    time_s: number(cells[3]),
    vehicle: cells[4].to_int() else panic("no vehicle"),
    kind: cells[5],
    driven_m: number(cells[6]),
    event: cells[7],
    detail: cells[8],
  })
}

fn Row.numbers(self) -> List<F64> { @detail.words().filter_map(word => word.to_float()) }

// Changes the order of the vehicles on the road as this row says, if the row makes sense there.
fn Row.replay(self, edit order: List<Int>) {
  if @event is "enters" | "rejoins" {
    expect not order.has(@vehicle)
    order.insert(@place_to_join(order), @vehicle)
    return
  }

  place = order.find(@vehicle) else panic("vehicle {@vehicle} isn't on the road")
  match @event {
    "overtakes" => {
      expect place > 0 and @detail == "vehicle {order[place - 1]}"
      order.swap(place - 1, place)
    }
    "pulls aside" => _ = order.remove(place)
    "finishes" => expect order.remove(0) == @vehicle
    else => expect @event is "pulls out" | "moves back"
  }
}

fn Row.place_to_join(self, order: [Int]) -> Int {
  if @event == "enters" { return order.size }
  if @detail == "in front" { return 0 }
  1 + (order.find_where(ahead => @detail == "behind vehicle {ahead}") else panic("nobody's there"))
}

// Compares the rest of the row with the traffic just before and after its tick.
fn Row.check_details(self, plan: Scenario, before: Stream, after: Stream) {
  driver = after.drivers[@vehicle]
  (from, to) = (before.lane.positions.get(@vehicle) else 0, after.front(@vehicle))
  expect @kind == driver.kind.name
  expect F64(from - 50) <= (@driven_m * 1000.0).round() <= F64(to + 50)

  match @event {
    "enters" => expect @numbers() == [F64(driver.arrival) / 2.0] and @numbers()[0] <= @time_s
    "pulls out" => {
      expect after.lane.whereabouts[@vehicle] is :overtaking
      expect 0.0 < @numbers()[0] <= @numbers()[1] <= F64(after.road.sight(from) + 50) / 1000.0
    }
    "moves back" => expect before.lane.whereabouts[@vehicle] is :overtaking
    "pulls aside" => expect after.bays.any(
      bay => bay.parked.has(@vehicle) and plan.sites[bay.site].name == @detail
    )
    else => {}
  }
}

fn check_day(plan: Scenario, day: Day, built: [Int], direction: Direction, rows: [Row]) {
  var traffic = Simulation(plan, day, built), order = List<Int>(), done = 0
  while not traffic.is_over() {
    (time_s, before) = (F64(traffic.tick) / 2.0, copy traffic.stream(direction))
    traffic.step()
    while rows.get(done) is some(row) and row.time_s == time_s {
      row.replay(edit order)
      row.check_details(plan, before, traffic.stream(direction))
      done += 1
    }

    expect order == traffic.stream(direction).lane.order
  }

  expect done == rows.size
}

// Returns the record that it checked.
fn check_record(seed: Int) -> Text {
  (plan, built) = random_proposal(seed)
  days = drivers.draw_days(plan)
  record = to_csv(plan, [Sample { days }], "best", built)
  sheet = csv.rows(record, ',')
  for index, day in days {
    for direction in Direction.all {
      check_day(plan, day, [], direction, rows_for(sheet, "present", index + 1, direction))
      check_day(plan, day, built, direction, rows_for(sheet, "best", index + 1, direction))
    }
  }

  record
}

test "the record alone gives the order on any road, at every moment" (seed: u32) {
  _ = check_record(seed)
}

test "the records that are checked have every kind of row" {
  records = List.filled_by(8, seed => check_record(seed)).join("")
  for words in [
    "pulls out", "overtakes", "moves back", "pulls aside", "behind vehicle", "in front",
  ] {
    expect records.contains(words)
  }
}

test "a pass is recorded with the road that it needed, and the road that was clear" {
  expect describe(samples.larch_pass(), :pulled_out(374_440, 650_000), 0)
    == ("pulls out", "needs 374.4 m of 650.0 m clear")
}
