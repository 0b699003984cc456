import ./performance
import ./samples { SmallRoutine }
import ./viewer { Scene }

fn view(text: Str) -> Scene { viewer.open(draw(samples.perform(text))) }

// The classes of each line that says just this, whenever it shows.
fn classes_of(scene: Scene, words: Str) -> List<Text> {
  scene.elements.filter(each => each.words == words).map(each => Text(each.text("class")))
}

test "a stall is on the stage, on its pattern's card and on the count sheet" {
  scene = view(samples.three_patterns)
  expect classes_of(scene, "STALL") == ["caption stall", "stall"]
  expect classes_of(scene, "flows into the next") == ["small flow"]
  expect classes_of(scene, "STALL before the next") == ["small stall"]
  expect classes_of(scene, "repeats every 5/2 counts") == ["small"]
}

fn has_slack_dots(scene: Scene) -> Bool {
  scene.elements.any(
    each => each.get("stroke") == drawing.slack_color and each.get("stroke-width") == "4.5"
  )
}

test "slack is drawn and listed only where there is some" {
  slow = view("tempo = 60\nWheel: arm 0, string 1 cw, 2 counts")
  expect has_slack_dots(slow)
  expect classes_of(slow, "SLACK: both strings at counts 2.71-3.29") == ["slack"]

  taut = view(samples.three_patterns)
  expect not has_slack_dots(taut) and not taut.elements.any(each => each.words.contains("SLACK"))
}

// The viewer would undo the escapes, so this looks at the markup itself.
test "a name can't add markup" {
  svg = draw(samples.perform("title = </title><b>\n<b>&\u{1}: arm 1 cw, string 3 cw"))
  expect not svg.contains("<b>") and not svg.contains("\u{1}")
  expect svg.contains("&lt;b&gt;&amp;")
}

// The viewer checks each animation that it reads, by the rules that would make a browser drop it.
test "every animation is valid, and every stall is shown" (small: SmallRoutine) {
  played = performance.perform(small.or_easing().routine())
  svg = draw(played)
  scene = viewer.open(svg)
  expect scene.animations().size == svg.count("keyTimes=")

  stalls = played.sections.count(section => section.part is :stall(_))
  expect classes_of(scene, "STALL").size == 2 * stalls
  expect not svg.contains("NaN") and not svg.contains("Infinity")
}

test "the picture has the same count sheet as is printed" {
  played = samples.perform(each(samples.varied, samples.eased))
  words = viewer.open(draw(played)).words_at(0.0)
  start = words.find("Count sheet") else panic("the sheet has a heading")
  printed = sheet.text(played).lines()
  expect words[..2] == [Text(printed[0]), Text(printed[1])]
  expect words[start + 4..].join(" ").words().list() == printed[4..].join(" ").words().list()
}

test "no panel or line of text covers another, or is off the page" (small: SmallRoutine) {
  scene = viewer.open(draw(performance.perform(small.routine())))
  page = scene.elements[0]
  expect page.text("viewbox") == "0 0 {page.text("width")} {page.text("height")}"

  // The stage, a row of three cards, and the count sheet.
  panels = scene.showing(0.0, each => each.has_class("panel"))
  tops = panels.map(panel => scene.place(panel, 0.0, 0.0).y)
  bottoms = panels.map(panel => scene.place(panel, 0.0, panel.number("height")).y)
  expect panels.size == 5
  expect bottoms[0] < tops[1] and bottoms[3] < tops[4] and bottoms[4] < page.number("height")

  lines = scene
    .showing(0.0, each => each.name == "text")
    .map(line => scene.place(line, line.number("x"), line.number("y")))
  for index, line in lines {
    expect 0.0 < line.x < page.number("width") and 0.0 < line.y < bottoms[4]
    expect lines[..index].all(other => (other - line).length() >= 14.0)
  }
}

// The viewer ignores case, as HTML does. A browser doesn't, in an SVG.
test "names are in the case that SVG needs, and every reference leads somewhere" {
  svg = draw(samples.perform(samples.varied))
  names = "animateTransform attributeName calcMode keyTimes radialGradient repeatCount viewBox"
  for name in names.words() {
    expect svg.count(name) > 0 and svg.count(name) == svg.lower_ascii().count(name.lower_ascii())
  }

  scene = viewer.open(svg)
  for element in scene.elements {
    for (_, value) in element.attributes {
      id = value.strip_prefix("url(#") else continue
      expect scene.elements.count(each => each.get("id") == id.trim_suffix(")")) == 1
    }
  }
}

// A line has no color of its own, so it can't be seen without its rule.
test "the style sheet colors the arms, the strings and the alerts" {
  scene = view(samples.varied)
  [rules] =
    scene.elements.filter(each => each.name == "style") else panic("there's one style sheet")
  (selector, color) = each(
    (".arm", "stroke: #"),
    (".string", "stroke: #"),
    (".slack-string", "stroke: {drawing.slack_color}"),
    (".stall-ring", "stroke: {drawing.stall_color}"),
    ("text.stall,", "fill: {drawing.stall_color}"),
  )
  expect rules.words.lines().any(rule => rule.words().first() == selector and rule.contains(color))
}

test "a long name or title is shortened in the picture, and printed whole" {
  name = "Flower".repeat(10)
  played = samples.perform("title = {name}\n{name}: arm 1 cw, string 3 ccw")
  shown = viewer.open(draw(played)).words_at(2.0).filter(words => words.starts_with("Flower"))

  // They're the title, the caption, the card and the count sheet.
  expect shown.map(words => words.char_count()) == [52, 20, 18, 20]
  expect sheet.text(played).count(name) == 2
}
