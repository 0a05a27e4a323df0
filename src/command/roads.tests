// The descriptions that this folder's tests give to the command.
import server/scenarios { write_file }

// A short climb, for tests that need any road at all.
pub const hill = """
  \{
    "name": "Test hill", "from": "Foot", "to": "Top", "speed_limit_kmh": 80,
    "road": [\{ "length_m": 1500, "grade_percent": 9, "sight_m": 100 }],
    "traffic": \{ "minutes": 5, "days": 2, "outbound": \{ "cars": 400, "campers": 40 } },
    "sites": [
      \{ "name": "Barn", "at_m": 900, "direction": "outbound" },
      \{ "name": "Ford", "at_m": 900, "direction": "inbound" }
    ]
  }
  """

// Mill Hill comes with a choice of this traffic and these sites.
pub const going_up = `"outbound": { "cars": 350, "campers": 24 }, "inbound": { "cars": 60 }`

pub const going_down =
  `"outbound": { "cars": 60 }, "inbound": { "cars": 350, "campers": 20, "lorries": 10 }`

pub const both_ways =
  `"outbound": { "cars": 250, "campers": 15 }, "inbound": { "cars": 150, "campers": 8 }`

pub const one_way = `"outbound": { "cars": 250, "campers": 15 }`
pub const only_cars = `"outbound": { "cars": 900 }`

pub const barn = `{ "name": "Barn", "at_m": 800, "direction": "outbound" }`
pub const ford = `{ "name": "Ford", "at_m": 1500, "direction": "outbound" }`
pub const gate = `{ "name": "Gate", "at_m": 1300, "direction": "inbound" }`
pub const top = `{ "name": "Top", "at_m": 2000, "direction": "outbound" }`

pub fn listing(periods: [(Str, Int, Str)]) -> Text {
  items = periods.map(((name, hours, flows)) => {
    rest = if flows.is_empty() { "" } else { ", {flows}" }
    "\{ \"name\": \"{name}\", \"hours_a_year\": {hours}{rest} }"
  })

  "\"periods\": [{items.join(", ")}]"
}

pub fn up_and_down(evening_hours: Int = 400) -> Text {
  listing([("Morning", 400, going_up), ("Evening", evening_hours, going_down)])
}

// Saves road.json.
pub fn describe_mill_hill(traffic: Str, sites: [Str], minutes: Int = 30) {
  write_file(
    "road.json",
    """
      \{
        "name": "Mill Hill", "speed_limit_kmh": 80,
        "road": [
          \{ "length_m": 900, "grade_percent": 8, "sight_m": 200 },
          \{ "length_m": 150, "grade_percent": 6, "turn_degrees": 150, "sight_m": 50 },
          \{ "length_m": 1200, "grade_percent": 9, "turn_degrees": -40, "sight_m": 150 }
        ],
        "traffic": \{ "minutes": {minutes}, "days": 3, {traffic} },
        "sites": [{sites.join(", ")}]
      }
      """,
  )
}

pub fn describe_farming_year() {
  harvest = `"outbound": { "cars": 200, "tractors": 10 }`
  describe_mill_hill(
    listing([("Harvest", 700, harvest), ("Night", 8000, ""), ("Festival", 60, only_cars)]),
    [top],
  )
}

// Moor Road uses the settings that Mill Hill leaves out, and has a straight to overtake on.
const moor_traffic = """
  "minutes": 30, "days": 4, "seed": 7,
  "gap_seconds": \{ "min": 1.0, "max": 2.0 }, "pull_aside_queue": \{ "min": 1, "max": 3 },
  "outbound": \{ "cars": 260, "campers": 20, "tractors": 4 },
  "inbound": \{ "cars": 120, "lorries": 12 }
  """

pub const kiln = `{ "name": "Kiln", "at_m": 500, "direction": "outbound", "spaces": 2 }`
pub const fold = `{ "name": "Fold", "at_m": 2100, "direction": "outbound" }`
pub const beck = `{ "name": "Beck", "at_m": 2500, "direction": "inbound" }`

// Saves road.json.
pub fn describe_moor_road(sites: [Str], traffic: Str = moor_traffic) {
  write_file(
    "road.json",
    """
      \{
        "name": "Moor Road", "from": "Bridge", "to": "Cairn",
        "speed_limit_kmh": 80, "drive_on": "left",
        "road": [
          \{ "length_m": 800, "grade_percent": 9, "sight_m": 150, "turn_degrees": 50 },
          \{ "length_m": 900, "grade_percent": 7, "sight_m": 900 },
          \{ "length_m": 100, "turn_degrees": -160, "sight_m": 40 },
          \{ "length_m": 1200, "grade_percent": -8, "sight_m": 120 }
        ],
        "traffic": \{ {traffic} },
        "sites": [{sites.join(", ")}]
      }
      """,
  )
}

pub fn outbound_site(name: Str, at_m: Int) -> Text {
  "\{ \"name\": \"{name}\", \"at_m\": {at_m}, \"direction\": \"outbound\" }"
}

pub fn existing(site: Str) -> Text { site.replace(" }", `, "exists": true }`) }
