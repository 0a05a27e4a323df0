// Reads the names in the finished picture as the meeting would, at their true size in Arial.
import /src/report
import /src/scenario { Scenario }
import /src/study { Study, Trial }
import ./geometry { Area }
import ./viewer { Mark }

fn box(mark: Mark) -> Area {
  [x, y, width, height] = ["x", "y", "width", "height"].map(
    name => mark.tag.get(name)?.to_float() else 0.0
  ) else panic("four numbers")

  (left, top) = (mark.point.x + x, mark.point.y + y)
  Area { left, top, right: left + width, bottom: top + height }
}

fn texts(marks: [Mark]) -> List<Mark> { marks.filter(mark => mark.tag.name == "text") }

// A line may end anywhere, so words are compared without their spaces.
fn squeezed(text: Str) -> Text { text.replace(" ", "") }

fn wording(marks: [Mark]) -> Text { squeezed(texts(marks).map(mark => mark.text).join("")) }

fn figure(plan: Scenario, findings: Study, trial: Trial) -> Text {
  report.saving_words(plan, report.saving(plan, findings, trial))
}

// What's under the title of one of the three charts. This checks that the card is on the page, that
// its words are large enough, apart and inside it, and that no others stray on to it.
fn read_card(page: [Mark], column: Int) -> List<Mark> {
  starts =
    List.filled_by(page.size, index => index).filter(index => page[index].has("width", "501"))
  start = starts[column]
  end = start
    + (page[start..].find_where(mark => mark.depth < page[start].depth) else panic("no end"))
  card = box(page[start])
  bottom = page[0].tag.get("viewbox")?.words().last()?.to_float() else panic("no view box")
  expect card.bottom < bottom
  expect not (texts(page[..start]) + texts(page[end..])).any(mark => mark.area().overlaps(card))

  var taken = List<Area>()
  for line in texts(page[start..end]) {
    area = line.area()
    expect line.font.size >= 12.0 and card.contains(area)
    expect not taken.any(other => other.overlaps(area))
    taken.push(area)
  }

  title = page[start..].find_where(mark => mark.tag.name == "text") else panic("no title")
  copy page[start + title + 1..end]
}

// Each row has its whole names to the left of its bar and its figure, and is below the row before.
pub fn check_ranking(plan: Scenario, findings: Study, page: [Mark]) {
  var rest = read_card(page, 2), floor = 0.0
  for trial in findings.tried.first_items(6) {
    at = rest.find_where(mark => mark.tag.name == "rect") else panic("no bar")
    (lines, bar) = (texts(rest[..at]).map(line => line.area()), box(rest[at]))
    expect wording(rest[..at]) == squeezed(report.site_names(plan, trial))
    expect lines.all(line => line.right < bar.left and line.top > floor)
    expect rest[at + 1].text == figure(plan, findings, trial)

    floor = lines[lines.size - 1].bottom
    expect lines[0].top < bar.centre().y < floor
    rest.remove_range(0, at + 2)
  }
}

// The names on the two maps, each of which has to be inside its map.
pub fn read_maps(page: [Mark]) -> List<List<Text>> {
  page.filter(mark => mark.has("href", "#map")).map(map => {
    (left, top) = (map.window.x, map.window.y)
    frame = Area { left, top, right: left + 764.0, bottom: top + 350.0 }
    names = texts(page).filter(mark => mark.window == map.window)
    expect names.all(name => name.font.size >= 12.0 and frame.contains(name.area()))
    names.map(name => name.text)
  })
}

// The sites whose names and figures aren't on the "each site alone" chart.
pub fn unlabelled_sites(plan: Scenario, findings: Study, page: [Mark]) -> List<Text> {
  words = wording(read_card(page, 1))
  findings.tried
    .filter(trial => trial.built.size == 1 and not words.contains(label(plan, findings, trial)))
    .map(trial => report.site_names(plan, trial))
}

fn label(plan: Scenario, findings: Study, trial: Trial) -> Text {
  squeezed("{report.site_names(plan, trial)}: {figure(plan, findings, trial)}")
}
