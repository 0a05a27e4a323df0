// The words of the picture's headings, which have less room than the report's lines.
import unicode
import /src/report
import /src/scenario { Scenario }
import /src/study { Study }

// With more characters of names than this, a heading in the picture is too small to read.
const heading_room = 100

// The shown arrangement, for a heading. The "You asked about" line always has the names in full.
pub fn shown_names(plan: Scenario, findings: Study) -> Text {
  names = report.site_names(plan, findings.shown())
  asked = findings.asked else return names
  if unicode.display_width(names) <= heading_room { return names }
  "the {asked.built.size.with_noun("site", "sites")} that you asked about"
}

// A title for something that shows just this period.
pub fn in_period(plan: Scenario, period: Int, title: Str) -> Text {
  if plan.periods() is some(periods) { "{title} — {periods[period].name}" } else { title }
}
