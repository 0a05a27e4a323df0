// Reads the names in the finished picture as the meeting would, at their true size in Arial.
import /src/measures { Saving }
import /src/report
import /src/scenario { Scenario }
import /src/study { Study, Trial }
import ./geometry { Area, Point }
import ./viewer { Mark, phrases, texts }

pub fn box(mark: Mark) -> Area {
  [x, y, width, height] = ["x", "y", "width", "height"].map(
    name => mark.tag.get(name)?.to_float() else 0.0
  ) else panic("four numbers")

  (left, top) = (mark.point.x + x, mark.point.y + y)
  Area { left, top, right: left + width, bottom: top + height }
}

// The "x" or the "width" of each bar on a chart.
pub fn bars(marks: [Mark], attribute: Str) -> List<F64> {
  marks
    .filter(mark => mark.has("height", "16"))
    .filter_map(mark => mark.tag.get(attribute)?.to_float())
}

// A line may end anywhere, so words are compared without their spaces.
pub fn squeezed(text: Str) -> Text { text.replace(" ", "") }

fn wording(marks: [Mark]) -> Text { squeezed(phrases(marks).join("")) }

fn figure(plan: Scenario, findings: Study, trial: Trial) -> Text {
  Saving(plan, findings, trial).words()
}

// What's under the title of one of the three charts. This checks that the card is on the page, that
// its words are large enough, apart and inside it, and that no others stray on to it.
fn read_card(page: [Mark], column: Int) -> List<Mark> {
  starts =
    List.filled_by(page.size, index => index).filter(index => page[index].has("width", "501"))
  start = starts[column]
  end = start
    + (page[start..].find_where(mark => mark.depth < page[start].depth) else panic("no end"))
  card = box(page[start])
  bottom = page[0].tag.get("viewbox")?.words().last()?.to_float() else panic("no view box")
  expect card.bottom < bottom
  expect not (texts(page[..start]) + texts(page[end..])).any(mark => mark.area().overlaps(card))

  var taken = List<Area>()
  for line in texts(page[start..end]) {
    area = line.area()
    expect line.font.size >= 12.0 and card.contains(area)
    expect not taken.any(other => other.overlaps(area))
    taken.push(area)
  }

  title = page[start..].find_where(mark => mark.is_text()) else panic("no title")
  copy page[start + title + 1..end]
}

// Each row has its whole names to the left of its bar and its figure, and is below the row before.
pub fn check_ranking(plan: Scenario, findings: Study, page: [Mark]) {
  var rest = read_card(page, 2), floor = 0.0
  for trial in findings.ranking.first_items(6) {
    at = rest.find_where(mark => mark.tag.name == "rect") else panic("no bar")
    (lines, bar) = (texts(rest[..at]).map(line => line.area()), box(rest[at]))
    expect wording(rest[..at]) == squeezed(report.site_names(plan, trial))
    expect lines.all(line => line.right < bar.left and line.top > floor)
    expect rest[at + 1].text == figure(plan, findings, trial)

    floor = lines[lines.size - 1].bottom
    expect lines[0].top < bar.centre().y < floor
    rest.remove_range(0, at + 2)
  }
}

// The squeezed names on the two maps, each of which has to be inside its map.
pub fn read_maps(page: [Mark]) -> List<List<Text>> {
  page.filter(mark => mark.has("href", "#map")).map(map => {
    (left, top) = (map.window.x, map.window.y)
    frame = Area { left, top, right: left + 764.0, bottom: top + 350.0 }
    marks = page.filter(mark => mark.window == map.window)
    expect texts(marks).all(line => line.font.size >= 12.0 and frame.contains(line.area()))
    marks
      .chunks_by(mark => mark.is_text())
      .map(lines => wording(lines))
      .filter(name => not name.is_empty())
  })
}

// The sites whose names and figures aren't on the "each site alone" chart.
pub fn unlabelled_sites(plan: Scenario, findings: Study, page: [Mark]) -> List<Text> {
  words = wording(read_card(page, 1))
  findings.ranking
    .filter(trial => trial.built.size == 1 and not words.contains(label(plan, findings, trial)))
    .map(trial => report.site_names(plan, trial))
}

fn label(plan: Scenario, findings: Study, trial: Trial) -> Text {
  squeezed("{report.site_names(plan, trial)}: {figure(plan, findings, trial)}")
}

fn corners(line: Mark) -> List<Point> {
  (line.tag.get("points") else panic("no points")).words().map(pair => {
    point = viewer.read_point(pair)
    Point(line.point.x + point.x, line.point.y + point.y)
  })
}

// Every site has a line from its own dot to its label, and no label touches a line, a dot or the
// road.
pub fn check_sites(plan: Scenario, findings: Study, page: [Mark]) {
  expect unlabelled_sites(plan, findings, page) == []

  marks = read_card(page, 1)
  road = corners(marks.first_where(mark => mark.tag.name == "polyline") else panic("no road"))
  dots = marks.filter(mark => mark.tag.name == "circle").map(mark => mark.point)
  var drawing =
    dots.map(dot => Area.around(dot, 12.0, 12.0)) + road.map(point => Area.around(point, 2.0, 2.0))
  var waiting = findings.ranking.filter(trial => trial.built.size == 1)
  for at, leader in marks {
    if not leader.has("class", "leader") { continue }

    [start, bend, end] = corners(leader) else panic("three corners")
    drawing.push(Area.enclosing([start, bend]))
    expect dots.has(start) and road.any(point => point.distance(start) < 6.0)

    lines = marks[at + 1..].chunks_by(mark => mark.tag.name[..]).first() else panic("no label")
    expect lines.any(line => line.area().overlaps(Area.around(end, 10.0, 2.0)))

    share = (start.x - road[0].x) / (road[road.size - 1].x - road[0].x)
    found = waiting.find_where(trial => {
      label(plan, findings, trial) == wording(lines)
        and share.is_near(plan.sites[trial.built[0]].at_m / plan.length_m(), 0.001)
    })

    _ = waiting.remove(found else panic("{wording(lines)} is joined to the wrong dot"))
  }

  expect waiting.is_empty()
  for words in texts(page).map(line => line.area()) {
    expect not drawing.any(area => area.overlaps(words))
  }
}
