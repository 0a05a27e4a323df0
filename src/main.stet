// The command. Only this module touches files.
import cli
import file_details { resolve_link }
import io
import system
import ./drivers { Sample }
import ./event_log
import ./picture/film
import ./picture/poster
import ./report
import ./scenario { Scenario }
import ./study

// Nothing is ever written under a name that a description could have.
claim before save(file, _) { not file.text().lower_ascii().ends_with(".json") }
claim never uses files except [files.read, save]

type PlaybackSpeed = F64 where 0.1 <= it <= 1000.0, "must be 0.1 to 1000"

// Tests sites for pullouts on a mountain road, and animates the best beside the present road.
data Options {
  road: cli.File,                // the road, its traffic and the sites, as JSON
  picture: cli.File,             // where to save the animated SVG
  pullouts: scenario.Count = 2,  // search for at most N new pullouts
  speed: PlaybackSpeed = 8.0,    // play N times faster than life
  events: cli.File?,             // save every arrival, overtake and stop here, as CSV
  period: Text?,                 // film this period, in place of the one that gains most
  show: List<Text>,              // a site of an arrangement to show in place of the best
}

Options is cli.Cli {
  road as "ROAD",
  picture as "PICTURE",
  pullouts as "-n --pullouts",
  period as "--period NAME",
  show as "--show NAME"
}

// The ways that a run can fail. Each one holds the message for the user.
type Failure = bad_input(Text) | write_failed(Text)

// Whether both names lead to one file, which needn't exist yet.
fn is_one_file(first: cli.File, second: cli.File) -> Bool {
  lead_to_one_file(first.path(), second.path()) catch e { fail Failure.write_failed("{e}") }
}

// Only missing files are compared by their full paths, since a pipe has none.
fn lead_to_one_file(first: Path, second: Path) -> Bool {
  if io.stat(first) is not none or io.stat(second) is not none {
    return io.is_same_file(first, second)
  }

  (one, other) = (resolve_link(first), resolve_link(second))
  io.is_within(one, other) and io.is_within(other, one)
}

// Refuses to write the output that `option` names over another file that this run uses.
fn keep_apart(option: Str, output: cli.File, other: cli.File) {
  if is_one_file(output, other) { fail Failure.bad_input("{option} needs a file of its own") }
}

// Refuses an output that could replace a description, whether that's `road` or another.
fn spare_descriptions(option: Str, output: cli.File, road: cli.File) {
  if output.text().lower_ascii().ends_with(".json") {
    fail Failure.bad_input(
      "{option} needs a file of its own, but {output.text()} is named like a description"
    )
  }

  keep_apart(option, output, road)
}

fn is_stdout(file: cli.File) -> Bool { file.text() is "/dev/stdout" | "/dev/fd/1" }

fn save(file: cli.File, contents: Str) {
  io.save_or_print(file.path(), add => add(contents)) catch e { fail Failure.write_failed("{e}") }
}

// The period that --period names, which has to have someone to film.
fn find_period(plan: Scenario, year: [Sample], name: Str) -> Int {
  index = plan.periods().find_where(period => period.name == name)
    else fail Failure.bad_input("there's no period named {name}")

  if not year[index].has_drivers() {
    fail Failure.bad_input("no vehicle arrives in {name}, so it can't be filmed")
  }

  index
}

fn run(options: Options) {
  source = io.read(options.road.path()) catch e { fail Failure.bad_input("{e}") }
  plan = scenario.parse(source) catch e { fail Failure.bad_input(e.message) }
  asked_sites = plan.find_candidates(options.show) catch e { fail Failure.bad_input(e.message) }
  spare_descriptions("the picture", options.picture, options.road)
  if options.events is some(events) {
    spare_descriptions("--events", events, options.road)
    keep_apart("--events", events, options.picture)
  }

  year = drivers.draw_year(plan)
  asked_period = options.period.map(name => find_period(plan, year, name))
  var findings = study.compare(plan, year, options.pullouts)
  if not asked_sites.is_empty() { findings.ask_about(plan, year, asked_sites) }

  built = findings.shown().built
  period = asked_period
    else film.choose_period(year, findings)
    else fail Failure.bad_input("no vehicle ever arrives: give more traffic, minutes or days")

  days = year[period].days
  star = film.choose_star(plan, days, built) else panic("somebody arrives in that period")
  footage = film.shoot(plan, days[star.day], star, built)
  save(options.picture, poster.draw(plan, findings, period, footage, options.speed).xml())
  if options.events is some(events) {
    // A disk that ignores capitals only shows that two new names are one file once it exists.
    if is_one_file(events, options.picture) {
      fail Failure.write_failed("--events needs a file of its own, so only the picture was saved")
    }

    road_name = if findings.asked is none { "best" } else { "asked" }
    save(events, event_log.to_csv(plan, year, road_name, built))
  }

  summary = report.summary(plan, findings)
  if is_stdout(options.picture) or (options.events is some(events) and is_stdout(events)) {
    io.print_error(summary.trim_end())
  } else {
    io.write_stdout(summary) catch e { fail Failure.write_failed("{e}") }
  }
}

fn report_error(exit_code: u8, message: Str) -> u8 {
  io.report(exit_code, "pullouts: {system.unquoted_line(message)}")
}

fn main() -> u8 {
  // A run that's refused leaves every file as it was, and makes no new one.
  claim if result == 2 { save never called }

  options = cli.read<Options>("pullouts") catch e { return cli.report(e) }
  run(options) catch failure {
    return match failure {
      :bad_input(message) => report_error(2, message)
      :write_failed(message) => report_error(3, message)
    }
  }

  0
}
