// The command. It reads the description, and leaves all writing of files to output_files.
import cli
import io
import system
import ./drivers { Sample }
import ./event_log
import ./failure { Failure }
import ./output_files { OutputFiles, save }
import ./picture/film
import ./picture/poster
import ./report
import ./scenario { Scenario }
import ./study { Study }

// Nothing is ever written under a name that a description could have.
claim before save(file, _) { not file.text().lower_ascii().ends_with(".json") }
claim never uses files except [files.read, save]

type PlaybackSpeed = F64 where 0.1 <= it <= 1000.0, "must be 0.1 to 1000"

// Tests sites for pullouts on a mountain road, and animates the best beside the present road.
data Options {
  road: cli.File,                // the road, its traffic and the sites, as JSON
  picture: cli.File,             // where to save the animated SVG
  pullouts: scenario.Count = 2,  // search for at most N new pullouts
  speed: PlaybackSpeed = 8.0,    // play N times faster than life
  events: cli.File?,             // save every arrival, overtake and stop here, as CSV
  period: Text?,                 // film this period, in place of the one that gains most
  show: List<Text>,              // a site of an arrangement to show in place of the best
}

Options is cli.Cli {
  road as "ROAD",
  picture as "PICTURE",
  pullouts as "-n --pullouts",
  period as "--period NAME",
  show as "--show NAME"
}

// The period that --period names, which has to have someone to film.
fn find_period(plan: Scenario, year: [Sample], name: Str) -> Int {
  index = plan.periods()?.find_where(period => period.name == name)
    else fail Failure.bad_input("there's no period named {name}")

  if not year[index].has_drivers() {
    fail Failure.bad_input("no vehicle arrives in {name}, so it can't be filmed")
  }

  index
}

fn read_description(file: cli.File) -> Scenario {
  source = io.read(file.path()) catch e { fail Failure.bad_input("{e}") }
  scenario.parse(source) catch e { fail Failure.bad_input(e.message) }
}

// The picture as SVG, with a film of this period.
fn draw_picture(plan: Scenario, year: [Sample], findings: Study, period: Int, speed: F64) -> Text {
  days = year[period].days
  built = findings.shown().built
  star = film.choose_star(plan, days, built) else panic("somebody arrives in that period")
  footage = film.shoot(plan, days[star.day], star, built)
  poster.draw(plan, findings, period, footage, speed).xml()
}

// The record of both roads, as CSV.
fn record_events(plan: Scenario, year: [Sample], findings: Study) -> Text {
  road_name = if findings.asked is none { "best" } else { "asked" }
  event_log.to_csv(plan, year, road_name, findings.shown().built)
}

fn run(options: Options) {
  // The options are checked before the study, which can take minutes.
  plan = read_description(options.road)
  asked_sites = plan.find_candidates(options.show) catch e { fail Failure.bad_input(e.message) }
  output = OutputFiles(options.picture, options.events, description: options.road)
  year = drivers.draw_year(plan)
  asked_period = options.period.map(name => find_period(plan, year, name))

  var findings = study.compare(plan, year, options.pullouts)
  if not asked_sites.is_empty() { findings.ask_about(plan, year, asked_sites) }
  period = asked_period
    else film.choose_period(year, findings)
    else fail Failure.bad_input("no vehicle ever arrives: give more traffic, minutes or days")

  output.save_picture(draw_picture(plan, year, findings, period, options.speed))
  output.save_record(() => record_events(plan, year, findings))
  output.print_report(report.summary(plan, findings))
}

fn report_error(exit_code: u8, message: Str) -> u8 {
  io.report(exit_code, "pullouts: {system.unquoted_line(message)}")
}

fn main() -> u8 {
  // A run that's refused leaves every file as it was, and makes no new one.
  claim if result == 2 { save never called }

  options = cli.read<Options>("pullouts") catch e { return cli.report(e) }
  run(options) catch failure {
    return match failure {
      :bad_input(message) => report_error(2, message)
      :write_failed(message) => report_error(3, message)
    }
  }

  0
}
