import ./samples

const example: Str = embed "../examples/larch-pass.json"
const yearly: Str = embed "../examples/mill-hill.json"

// What the planner is told after one change to an example.
fn complaint(original: Str, changed: Str, source: Str = example) -> Text {
  _ = parse(source.replace(original, changed)) catch e { return e.message }
  "accepted"
}

test "the example is read, with defaults for what it leaves out" {
  scenario = parse(example)
  expect scenario.length_m() == 3800.0
  expect scenario.traffic.days == 10 and scenario.traffic.outbound?.tractors == 0.0
  expect scenario.sites[1].start_m() == 972.5 and scenario.sites[1].end_m() == 1027.5
  expect scenario.destination(:inbound) == "Village"
}

test "a slip in one field is named" {
  expect complaint(`"length_m": 350`, `"length_m": 0`) == `"road[0].length_m": must be 1 to 1000000`
  expect complaint(`"campers": 16`, `"camper": 16`).contains("camper")
  expect complaint(`"Chapel"`, `" "`) == `"sites[2].name": can't be blank`
}

test "sites have to fit the road and each other" {
  expect complaint("3420", "3790")
    == "Viewpoint would run from 3770 m to 3810 m, but the road runs from 0 m to 3800 m"
  expect complaint("3420", "3780") == "accepted"
  expect complaint("3420", "19")
    == "Viewpoint would run from -1 m to 39 m, but the road runs from 0 m to 3800 m"
  expect complaint("3420", "20") == "accepted"
  expect complaint("Spring", "Chapel") == "two sites are named Chapel"
  expect complaint("2030", "1550") == "Chapel and Spring overlap on the same side of the road"
  expect complaint("1780", "1520") == "accepted"
}

test "a site may end exactly where a road with decimal lengths does" {
  road = [100.1, 200.2, 300.4].map(length_m => Section { length_m, sight_m: 100.0 })
  sites: List<Site> = [Site { name: "Top", at_m: 580.7, direction: :outbound }]
  expect Scenario { ..parse(example), road, sites }.problem() == none
}

test "sites that just fit are accepted, and a centimetre more is refused" (a: u16, b: u16) {
  lengths_cm = [4000 + Int(a), 4001 + Int(b)]
  road = lengths_cm.map(cm => Section { length_m: F64(cm) / 100.0, sight_m: 100.0 })
  shift_cm = each(-1, 0, 1)
  sites = [lengths_cm.sum() - 6000, lengths_cm.sum() - 2000 + shift_cm].map(cm => Site {
    name: "At {cm}",
    at_m: F64(cm) / 100.0,
    direction: :outbound,
  })

  expect (Scenario { ..parse(example), road, sites }.problem() is none) == (shift_cm == 0)
}

test "there has to be a road, and a site to test" {
  expect complaint(`"at_m"`, `"exists": true, "at_m"`) == "there's no candidate site to test"
  expect Scenario { ..parse(example), road: [] }.problem() == "the road needs at least one section"
}

test "periods take the place of outbound and inbound, even empty ones" {
  plan = parse(yearly)
  expect plan.periods() is some(periods)
    and periods.map(period => period.name) == ["Morning", "Evening"]
  expect complaint(`"days": 3`, each(`"outbound": {}`, `"inbound": {}`), yearly)
    == "traffic can't have periods beside outbound or inbound"
  expect Traffic { periods: some([]) }.problem() == "periods needs at least one period"
}

test "null doesn't stand for traffic that's left out" {
  field = each("outbound", "inbound", "periods")
  expect json.decode_strict<Traffic>("\{ \"{field}\": null }") fails json.Error { .. }
}

test "each period needs a name of its own" {
  expect complaint("Evening", " ", yearly) == `"traffic.periods[1].name": can't be blank`
  expect complaint("Evening", "Morning", yearly) == "two periods are named Morning"
}

test "the periods last whole hours, and fit in a year" {
  expect complaint("400", each("1", "4380"), yearly) == "accepted"
  expect complaint("400", "4381", yearly) == "the periods total 8762 hours, but a year has 8760"
  for hours in ["0", "-1", "1.5", "8761", "9223372036854775807"] {
    expect complaint("400", hours, yearly).starts_with(`"traffic.periods[0].hours_a_year": `)
  }

  expect complaint(`"hours_a_year": 400,`, "", yearly).contains("hours_a_year")
}

test "a damaged description is read or refused" (position: u16, byte: u8) {
  var source = copy each(example, yearly).bytes
  source[Int(position) % source.size] = byte
  scenario = parse(source) catch _ { return }
  expect scenario.length_m() >= 40.0
}

test "candidates are found in the description's order, however they're named" {
  var names: List<Text> = ["Spring", "Quarry gate", "Chapel"]
  names.swap(0, each(0..3))
  names.swap(1, each(1..3))
  expect samples.larch_pass().find_candidates(names) == [1, 2, 3]
}

fn naming_refusal(names: [Text]) -> Text {
  var plan = samples.mill_hill()
  plan.sites[1].exists = true
  _ = plan.find_candidates(names) catch e { return e.message }
  "accepted"
}

test "a name has to be exactly a candidate's, and be given once" {
  name = each("barn", "Bar", "Barn ", "Barn + Gate", "")
  expect naming_refusal(["Gate", name]) == "there's no site named {name}"
  expect naming_refusal(["Barn", "Ford"]) == "Ford already exists, so it isn't a candidate"
  expect naming_refusal(["Gate", "Barn", "Gate"]) == "Gate is named more than once"
}

test "the order of several wrong names doesn't change the refusal" {
  expect naming_refusal(["Well", "Ford", "Chapel"]) == "there's no site named Chapel"
  expect naming_refusal(["Chapel", "Ford", "Well"]) == "there's no site named Chapel"
}
