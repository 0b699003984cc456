import ./model
import ./performance { Section }
import ./samples { SmallRoutine }
import ./viewer { Element, Scene }

// A card as it's drawn, with the section that it's about.
data Card { section: Section, passage: Passage, corner: Point, elements: List<Element> }

data Page { scene: Scene, view: View, cards: List<Card> }

fn read_page(played: Performance) -> Page {
  scene = viewer.open(draw(played).markup.xml())
  sections = played.sections.filter(section => section.part is :play(_))
  var cards = List<Card>()
  for index, panel in scene.elements {
    if not panel.has_class("panel") { continue }
    section = sections[cards.size]
    :play(passage) = section.part else panic("these sections are patterns")
    corner = scene.place(panel, 0.0, 0.0)
    cards.push(Card { section, passage, corner, elements: scene.rest_of_group(index) })
  }

  expect cards.size == played.routine.patterns.size
  Page { scene, view: card_view(played.routine.performer), cards }
}

// The points of each of a card's paths that has this color.
fn Page.paths(self, card: Card, color: Str) -> List<List<Point>> {
  card.elements
    .filter(each => each.name == "path" and @scene.inherited(each, "stroke") == color)
    .map(path => @scene.points(path))
}

// Where a card should show a light that's `place` centimeters from its shoulder.
fn Page.spot(self, card: Card, side: Side, place: Point) -> Point {
  card.corner + @view.shoulder(side) + place * @view.pixels_per_cm
}

fn Page.model_spot(self, card: Card, side: Side, counts: F64) -> Point {
  @spot(card, side, model.places(@view.performer, card.passage.pattern, side, counts).light)
}

// Coordinates are written to a tenth of a pixel.
fn expect_same_spots(drawn: [Point], expected: [Point]) {
  expect drawn.size == expected.size
  for index, point in drawn { expect (point - expected[index]).length() < 0.08 }
}

// The counts that divide one whole repeat into this many pieces.
fn around(pattern: Pattern, pieces: Int) -> List<F64> {
  repeat = F64(pattern.counts) / F64(pattern.arm_turns.gcd(pattern.string_turns))
  List.filled_by(pieces + 1, step => repeat * F64(step) / F64(pieces))
}

test "a card has each light's whole flower, smoothly drawn" (small: SmallRoutine, side: Side) {
  page = read_page(performance.perform(small.routine()))
  for card in page.cards {
    [flower] = page.paths(card, drawing.light_color(side)) else panic("a light has one flower")
    pattern = card.passage.pattern
    expect flower.size > 100 * pattern.most_turns_per_repeat()
    expect_same_spots(
      flower,
      around(pattern, flower.size - 1).map(counts => page.model_spot(card, side, counts)),
    )

    // It stays inside the card, and above its name.
    expect flower.all(point => 0.0 < point.x - card.corner.x < card_width)
    expect flower.all(point => 0.0 < point.y - card.corner.y < 220.0)
  }
}

fn check_exits(played: Performance) {
  page = read_page(played)
  for card in page.cards {
    rings = card.elements.filter(each => each.name == "circle").map(ring => page.scene.center(ring))
    halos = page.paths(card, drawing.flow_color)
    if card.passage.transition is not some(:flow(_)) {
      expect rings.is_empty() and halos.is_empty()
      continue
    }

    // The rings are where her lights really are as the pattern ends.
    last = played.moves_of(card.section).last() else panic("a pattern has a move")
    expect_same_spots(
      rings,
      Side.all.map(side => page.spot(card, side, page.view.performer.light(last.swing(side, 1.0)))),
    )

    exits = card.passage.smooth_exits.map(phase => model.counts_at(card.passage.pattern, phase))
    for side in Side.all {
      expect_same_spots(halos[Int(side)], exits.map(counts => page.model_spot(card, side, counts)))
    }
  }
}

test "in a varied routine, a card marks where she could flow on, and rings where she does" {
  check_exits(samples.perform(each(samples.varied, samples.eased)))
}

test "in any routine, a card marks where she could flow on, and rings where she does" (
  small: SmallRoutine,
) {
  check_exits(performance.perform(small.routine()))
}

test "a card dots each flower where a plain model has its string slack" {
  page = read_page(samples.perform(samples.varied))
  for card in page.cards {
    pattern = card.passage.pattern
    var expected = List<Point>()
    for side in Side.all {
      for counts in around(pattern, 120 * pattern.most_turns_per_repeat()) {
        if model.is_slack(page.view.performer, pattern, side, counts) {
          expected.push(page.model_spot(card, side, counts))
        }
      }
    }

    expect expected.is_empty() == (pattern.name != "Slow clover")
    expect_same_spots(page.paths(card, drawing.slack_color).flatten(), expected)
  }
}

test "the cards are in reading order, and each says how its pattern ends" {
  played = samples.perform(samples.varied)
  cards = read_page(played).cards
  words =
    cards.map(card => card.elements.filter(each => each.name == "text").map(each => each.words))
  expect words.map(lines => "{lines[0]}: {lines[4]}") == [
    "Six petals: flows into the next",
    "Inspin bloom: flows into the next",
    "Pentagram: STALL before the next",
    "Butterfly: STALL before the next",
    "Slow clover: ends the routine",
  ]
  expect words[2][1..4] == [
    "5-petal antispin, split-same",
    "arm 2 cw, string 3 ccw in 5 counts",
    "repeats every 5 counts",
  ]

  for index, card in cards {
    expect card.corner.x + card_width <= drawing.width
    expect card.corner.y + card_height <= draw(played).height
    for earlier in cards[..index] {
      step = card.corner - earlier.corner
      expect step.y >= card_height or (step.y == 0.0 and step.x >= card_width)
    }
  }
}

test "a card says when its pattern eases out, and marks the exits at those speeds" {
  page = read_page(samples.perform(samples.eased))
  endings =
    page.cards.map(card => card.elements.last_where(each => each.name == "text")?.words else "")
  expect endings.map(words => Text(words.cut(' ').0))
    == ["eases", "eases", "flows", "eases", "STALL", "eases", "ends"]
  expect endings[0] == "eases into the next"

  // At the written speeds these have no smooth exit, and at 130% there's one at each petal's tip.
  petals = read_page(samples.perform("""
    tempo = 120
    ease = 50
    Four petals: arm 1 ccw, string 3 cw
    Big circles: arm 1 cw, string 1 cw, 2 counts
    """))
  card = petals.cards[0]
  tips = around(card.passage.pattern, 4).map(counts => petals.model_spot(card, :right, counts))
  halo = petals.paths(card, drawing.flow_color)[1]
  expect tips.all(tip => halo.any(dot => (dot - tip).length() < 0.1))
  expect halo.all(dot => tips.any(tip => (dot - tip).length() < 15.0))
}

test "the legend has the colors that the cards use" {
  scene = read_page(samples.perform(samples.varied)).scene
  keys = scene.elements.filter(each => each.name == "tspan")
  expect keys.map(key => "{key.text("fill")} {key.words}") == [
    "{drawing.light_color(:left)} ● left light",
    "{drawing.light_color(:right)} ● right light",
    "{drawing.flow_color} ● could flow on here",
    "{drawing.flow_color} ○ flows on here",
    "{drawing.slack_color} ● slack string",
  ]
}
