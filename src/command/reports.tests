// The reports that this folder's tests expect, to the byte. None of this calls the program's code.
import server/scenarios { CommandResult }

const trip_headings: List<Text> = [
  "                         Lost per  Lost by  Lost by   Queuing  Longest",
  "New pullouts                 trip     cars   others  per trip    queue  Overtakes  Stops",
]

const yearly_headings: List<Text> = ["New pullouts             Lost a year  Saved a year"]

// `findings` has the lines under the ranking, and each period has its title and its table's rows.
pub data Report {
  road: Text = "Mill Hill, 2.25 km",
  drivers: Text,
  days: Text = "3 simulated days of 30 min",
  ranking: List<Text>,
  findings: List<Text>,
  periods: List<(Text, List<Text>)> = [],
}

// A run that succeeds, and prints this report and nothing else.
pub fn Report.printed(self) -> CommandResult {
  scope = if @periods.is_empty() { "" } else { " in each period" }
  var lines: List<Text> = [
    @road,
    "{@drivers} drivers over {@days}{scope}, the same in every comparison",
    "",
  ]

  lines += if @periods.is_empty() { trip_headings } else { yearly_headings }
  lines += @ranking + [""] + @findings
  for (title, rows) in @periods { lines += ["", title] + trip_headings + rows }
  CommandResult { stdout: lines.join("\n") + "\n" }
}

// The present road's row, and then those of the arrangements with these names, in this order.
pub fn pick(rows: [Text], names: [Str]) -> List<Text> {
  var picked: List<Text> = [rows[0]]
  for name in names {
    picked.push(rows.first_where(row => row.starts_with("{name}  ")) else panic("no {name}"))
  }

  picked
}

// The rows that several reports share, for the traffic of the same name in roads.tests.

pub const going_up_rows: List<Text> = [
  "None (the present road)    36.9 s   39.7 s    0.5 s    69.8 s       19          0      0",
  "Ford                       25.9 s   26.8 s   14.3 s    48.5 s       19          0     28",
  "Gate                       36.9 s   39.7 s    0.5 s    69.8 s       19          0      0",
  "Top                        32.7 s   34.0 s   16.0 s    59.9 s       18          0     30",
  "Barn + Ford                21.0 s   20.9 s   21.9 s    36.0 s       18          0     45",
  "Barn + Gate                27.3 s   28.4 s   13.2 s    48.4 s       18          0     24",
  "Ford + Gate                25.9 s   26.8 s   14.3 s    48.5 s       19          0     28",
  "Barn + Ford + Foot         21.0 s   20.9 s   21.9 s    36.0 s       18          0     45",
  "Barn + Ford + Gate         21.0 s   20.9 s   21.9 s    36.0 s       18          0     45",
]

pub const going_down_rows: List<Text> = [
  "None (the present road)    21.4 s   22.7 s    2.6 s    50.3 s       23          0      0",
  "Gate                       16.1 s   16.2 s   14.5 s    34.8 s       14          0     23",
  "Barn + Ford                21.4 s   22.7 s    2.6 s    50.3 s       23          0      0",
  "Barn + Gate                16.1 s   16.2 s   14.5 s    34.8 s       14          0     23",
  "Ford + Gate                16.1 s   16.2 s   14.5 s    34.8 s       14          0     23",
  "Barn + Ford + Foot         22.0 s   22.0 s   21.2 s    48.2 s       23          0     28",
  "Barn + Ford + Gate         16.1 s   16.2 s   14.5 s    34.8 s       14          0     23",
]

pub const both_ways_rows: List<Text> = [
  "None (the present road)    21.1 s   22.3 s    0.5 s    41.3 s       13          0      0",
  "Barn                       14.9 s   15.4 s    7.7 s    28.3 s       11          0     14",
  "Ford                       14.4 s   14.7 s    9.4 s    28.6 s       10          0     18",
  "Gate                       20.7 s   21.9 s    1.2 s    40.0 s       13          0      3",
  "Barn + Ford                11.9 s   11.9 s   12.7 s    22.4 s        9          0     27",
  "Barn + Gate                14.5 s   14.9 s    8.4 s    27.0 s       11          0     17",
  "Ford + Gate                14.0 s   14.3 s   10.0 s    27.3 s       10          0     21",
]

pub const one_way_rows: List<Text> = [
  "None (the present road)    29.3 s   31.5 s    0.1 s    53.7 s       13          0      0",
  "Barn                       19.4 s   20.2 s    9.6 s    32.8 s       11          0     14",
  "Ford                       18.6 s   19.1 s   11.8 s    33.3 s       10          0     18",
  "Gate                       29.3 s   31.5 s    0.1 s    53.7 s       13          0      0",
  "Ford + Gate                18.6 s   19.1 s   11.8 s    33.3 s       10          0     18",
]

pub const only_cars_rows: List<Text> = [
  "None (the present road)     8.1 s    8.1 s    0.0 s    17.1 s        9          0      0",
  "Top                         9.3 s    9.3 s    0.0 s    16.6 s        9          0     32",
]

pub const up_and_down_rows: List<Text> = [
  "None (the present road)     2727.8 h         0.0 h",
  "Barn                        2275.7 h       452.0 h",
  "Foot                        2754.0 h       -26.2 h",
  "Ford                        2206.7 h       521.1 h",
  "Gate                        2483.6 h       244.1 h",
  "Barn + Ford                 1974.9 h       752.9 h",
  "Barn + Gate                 2031.6 h       696.2 h",
  "Ford + Gate                 1962.6 h       765.2 h",
  "Barn + Ford + Foot          2001.0 h       726.7 h",
  "Barn + Ford + Gate          1730.7 h       997.1 h",
]
