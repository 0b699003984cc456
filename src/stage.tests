import ./performance
import ./samples { SmallRoutine, moments_in, seconds_at, watch }
import ./viewer { Element, Scene }

// The count sheet has the flow at 0:05.0, the stall from 0:07.0 to 0:09.0, and the end at 0:11.3.
test "the captions keep time with the count sheet, and then loop" {
  scene = watch(samples.perform(samples.three_patterns))
  lap = each(0.0, 11.25)
  expect scene.words_at(lap + 0.01) == ["wind up"]
  expect scene.words_at(lap + 4.99) == ["Antispin", "4-petal antispin", "together-same"]
  expect scene.words_at(lap + 5.01) == ["flow", "Extension", "circle", "together-same"]
  expect scene.words_at(lap + 6.99) == ["Extension", "circle", "together-same"]
  expect scene.words_at(lap + each(7.01, 8.0, 8.99)) == ["STALL"]
  expect scene.words_at(lap + 9.01) == ["Triquetra", "3-petal antispin", "split-opposite"]
  expect scene.words_at(lap + 11.24) == ["wind down"]
}

// The sheet has this ease from count 5.15 to 7.15, at two counts a second.
test "through both counts of an ease, the stage says so and the pointer is on its mark" {
  scene = watch(samples.perform("""
    tempo = 120
    ease = 50
    Big circles: arm 1 cw, string 1 cw, 2 counts, 2 repeats
    Four petals: arm 1 ccw, string 3 cw, 2 repeats
    """))
  count = each(0.01, 5.14, 5.16, 6.14, 6.16, 7.14, 7.16, 15.9)
  expect scene.words_at(count / 2.0).has("ease") == (5.15 < count < 7.15)
  expect colors_under_pointer(scene, count / 2.0).has(drawing.ease_color) == (5.15 < count < 7.15)
}

// Without a length, this routine ends on count 22.5.
test "with a length, she winds down two counts before it, and everything loops on it" {
  counts = each(23, 64)
  played = samples.perform("length = {counts}\n{samples.three_patterns}")
  scene = watch(played)
  seconds = F64(counts) / 2.0
  expect scene.elements.all(each => each.animations.all(looped => looped.seconds == seconds))
  expect scene.words_at(seconds - 1.01) == ["Triquetra", "3-petal antispin", "split-opposite"]
  expect scene.words_at(seconds - each(0.99, 0.01)) == ["wind down"]
  expect scene.words_at(seconds + 0.01) == ["wind up"]
  check_captions(played)
  check_progress_bar(played)
}

fn is_eased(section: Section) -> Bool { section.part is :flow(found) and found.ease.change != 0 }

fn check_captions(played: Performance) {
  scene = watch(played)
  flows = played.sections.filter(section => section.part is :flow(_))
  for section in played.sections {
    expected: Str = match section.part {
      :wind_up => "wind up"
      :play(passage) => passage.pattern.name
      :flow(_) => continue
      :stall(_) => "STALL"
      :wind_down => "wind down"
    }

    for count in moments_in(section.start, section.end) {
      seconds = seconds_at(played, count)
      expect scene.showing(seconds, each => each.has_class("caption")).map(each => each.words)
        == [expected]
      expect scene.words_at(seconds).count(words => words == "flow")
        == flows.count(flow => flow.start < count < flow.start + 1.5)
      expect scene.words_at(seconds).count(words => words == "ease")
        == flows.count(flow => is_eased(flow) and (count - flow.start).abs() < 1.0)
    }
  }

  for element in scene.elements {
    for animation in element.animations {
      expect animation.seconds.is_near(seconds_at(played, played.timeline.counts()), 1e-6)
    }
  }
}

// The pointer is over a mark of the stall's color during a stall and at no other time, and it meets
// a mark for each flow and each slack string as that happens.
fn check_progress_bar(played: Performance) {
  scene = watch(played)
  for section in played.sections {
    middle = seconds_at(played, (section.start + section.end) / 2.0)
    if section.part is :flow(_) {
      expect colors_under_pointer(scene, middle).last() == drawing.flow_color
      if is_eased(section) {
        for count in [section.start - 0.9, section.start + 0.9] {
          expect colors_under_pointer(scene, seconds_at(played, count)).has(drawing.ease_color)
        }
      }
    } else {
      is_marked = colors_under_pointer(scene, middle).has(drawing.stall_color)
      expect is_marked == (section.part is :stall(_))
    }

    for span in section.left_slack + section.right_slack {
      seconds = seconds_at(played, (span.from + span.to) / 2.0)
      expect colors_under_pointer(scene, seconds).has(drawing.slack_color)
    }
  }
}

fn colors_under_pointer(scene: Scene, seconds: F64) -> List<Text> {
  [pointer] = scene.showing(seconds, each => each.name == "path" and each.get("fill") == "#fff")
    else panic("the bar has one pointer")
  x = scene.place(pointer, 0.0, 0.0, seconds).x
  scene
    .showing(seconds, each => each.name == "rect" and not each.has_class("panel"))
    .filter(mark => 0.0 <= x - scene.place(mark, mark.number("x"), 0.0).x <= mark.number("width"))
    .map(mark => Text(mark.text("fill")))
}

fn distance_to(route: [Point], point: Point) -> F64 {
  var nearest = F64.infinity()
  for index in 1..route.size {
    (piece, offset) = (route[index] - route[index - 1], point - route[index - 1])
    share = (offset.dot(piece) / max(piece.length_squared(), 1e-9)).clamp(0.0, 1.0)
    nearest = min(nearest, (offset - piece * share).length())
  }

  nearest
}

test "once any gap is closed, each light runs along the one guide of its color that's showing" {
  played = samples.perform(each(samples.varied, samples.eased))
  scene = watch(played)
  side = each(Side.all)
  [light] = scene.showing(0.0, each => each.get("fill") == "url(#halo-{side})")
    else panic("a side has one light")
  for section in played.sections {
    if section.part is not :play(_) { continue }
    for count in moments_in(samples.on_figure(played, section)[0].start, section.end) {
      seconds = seconds_at(played, count)
      [guide] = scene
          .showing(seconds, each => each.has_class("guide"))
          .filter(each => each.get("stroke") == drawing.light_color(side))
        else panic("a side has one guide")
      expect distance_to(scene.points(guide), scene.center(light, seconds)) < 0.5
    }
  }
}

test "each part of a varied routine is captioned and marked on the bar while it happens" {
  played = samples.perform(each(samples.varied, samples.eased))
  check_captions(played)
  check_progress_bar(played)
}

test "each part of any routine is captioned and marked on the bar while it happens" (
  small: SmallRoutine,
) {
  played = performance.perform(small.or_easing().routine())
  check_captions(played)
  check_progress_bar(played)
}

test "the captions are on the stage, and its backdrop hides nothing" {
  scene = watch(samples.perform(each(samples.varied, samples.eased)))
  expect scene.elements.find_last_where(each => each.has_class("panel")) == 0
  for caption in scene.elements.filter(each => each.name == "text") {
    place = scene.place(caption, caption.number("x"), caption.number("y"))
    expect 0.0 < place.x < drawing.width / 2.0 and 20.0 < place.y < height
  }
}

test "a viewer that can't animate shows the start, with no alert" {
  moving = watch(samples.perform(samples.varied))
  still = Scene { elements: moving.elements.map(each => Element { ..each, animations: [] }) }
  expect still.words_at(0.0) == ["wind up"]
  expect still
    .showing(0.0, each => each.has_class("stall-ring") or each.has_class("slack-string"))
    .is_empty()
}
