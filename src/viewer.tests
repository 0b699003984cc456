// Plays an SVG as a browser would, so that tests can ask what's showing at a moment, and where.
// It knows just the features that the picture uses, and panics at any other transform or animation.
import html
import ./body { Point }

// `target` is the attribute that it animates, or the kind of transform.
pub data Animation {
  target: Text,
  is_discrete: Bool,
  seconds: F64,
  times: List<F64>,
  values: List<F64>,
}

pub data Element {
  name: Text,
  attributes: List<(Text, Text)>,
  parent: Size?,
  words: Text = "",
  animations: List<Animation> = [],
}

// The elements are in the order in which they're painted.
pub data Scene { elements: List<Element> }

pub fn number(text: Str) -> F64 { text.to_float() else panic("not a number: {text}") }

pub fn open(svg: Str) -> Scene {
  var elements = List<Element>(), unclosed = List<Size>()
  for token in html.tokens(svg) {
    match token {
      :start(tag) => {
        element = Element { name: tag.name, attributes: tag.attributes, parent: unclosed.last() }
        if tag.name.starts_with("animate") {
          animated = unclosed.last() else panic("an animation has nothing to animate")
          elements[animated].animations.push(read_animation(element))
        } else {
          if not tag.is_self_closing { unclosed.push(elements.size) }
          elements.push(element)
        }
      }
      :end(name) => expect unclosed.pop() is some(last) and elements[last].name == name
      :text(words) => if unclosed.last() is some(last) { elements[last].words.add(words) }
      :comment(_) => {}
    }
  }

  expect unclosed.is_empty()
  Scene { elements }
}

// The tokenizer gives names in lowercase. A browser drops an animation that breaks these rules.
fn read_animation(element: Element) -> Animation {
  animation = Animation {
    target: element.get("type") else element.text("attributename"),
    is_discrete: element.get("calcmode") == "discrete",
    seconds: number(element.text("dur").trim_suffix("s")),
    times: element.text("keytimes").split(';').map(number),
    values: element.text("values").split(';').map(number),
  }

  expect ["rotate", "translate", "opacity", "stroke-dashoffset"].has(animation.target)
  expect element.text("repeatcount") == "indefinite"
  expect animation.times.size == animation.values.size
  expect animation.times[0] == 0.0 and animation.times.is_sorted()
  last = animation.times[animation.times.size - 1]
  expect last == 1.0 or (animation.is_discrete and last < 1.0)
  animation
}

fn Animation.value_at(self, seconds: F64) -> F64 {
  progress = seconds / @seconds - (seconds / @seconds).floor()
  next = @times.partition_point(time => time <= progress)
  if @is_discrete { return @values[next - 1] }

  share = (progress - @times[next - 1]) / (@times[next] - @times[next - 1])
  @values[next - 1] + share * (@values[next] - @values[next - 1])
}

pub fn Element.get(self, name: Str) -> Str? {
  for (key, value) in @attributes {
    if key == name { return value }
  }

  none
}

pub fn Element.text(self, name: Str) -> Str { @get(name) else panic("<{@name}> has no {name}") }

// A coordinate that's left out is 0.
pub fn Element.number(self, name: Str) -> F64 { number(@get(name) else "0") }

pub fn Element.has_class(self, name: Str) -> Bool { (@get("class") else "").words().has(name) }

pub fn Element.animated(self, target: Str, seconds: F64) -> F64? {
  animation = try @animations.first_where(each => each.target == target)
  animation.value_at(seconds)
}

// Moves a point from an element's own coordinates to its parent's.
fn Element.transform(self, point: Point, seconds: F64) -> Point {
  if @animated("rotate", seconds) is some(degrees) {
    (sine, cosine) = (degrees.to_radians().sin(), degrees.to_radians().cos())
    return Point { x: point.x * cosine - point.y * sine, y: point.x * sine + point.y * cosine }
  }

  if @animated("translate", seconds) is some(x) { return point + Point { x, y: 0.0 } }
  transform = @get("transform") else return point
  [x, y] = transform.trim_prefix("translate(").trim_suffix(")").words().map(number)
    else panic("can't play {transform}")
  point + Point { x, y }
}

// Where a point in an element's own coordinates is on the page.
pub fn Scene.place(self, element: Element, x: F64, y: F64, seconds: F64 = 0.0) -> Point {
  moved = element.transform(Point { x, y }, seconds)
  parent = element.parent else return moved
  @place(@elements[parent], moved.x, moved.y, seconds)
}

pub fn Scene.is_showing(self, element: Element, seconds: F64) -> Bool {
  opacity = element.animated("opacity", seconds) else number(element.get("opacity") else "1")
  if opacity <= 0.0 or element.name == "defs" { return false }
  parent = element.parent else return true
  @is_showing(@elements[parent], seconds)
}

pub fn Scene.showing(self, seconds: F64, is_wanted: fn(Element) -> Bool) -> List<Element> {
  @elements.filter(element => is_wanted(element) and @is_showing(element, seconds))
}

// An element, and all that comes after it in its group.
pub fn Scene.rest_of_group(self, index: Size) -> [Element] {
  group = @elements[index].parent else return @elements[index..]
  size = @elements[index..].find_where(each => (each.parent else -1) < group)
    else return @elements[index..]
  @elements[index..index + size]
}

pub fn Scene.animations(self) -> List<Animation> {
  @elements.flat_map(element => element.animations)
}

pub fn Scene.words_at(self, seconds: F64) -> List<Text> {
  @showing(seconds, element => element.name == "text").map(element => element.words)
}

// An attribute such as `stroke`, which an element can take from the groups that it's in.
pub fn Scene.inherited(self, element: Element, name: Str) -> Text? {
  if element.get(name) is some(value) { return Text(value) }
  @inherited(@elements[try element.parent], name)
}

pub fn Scene.center(self, circle: Element, seconds: F64 = 0.0) -> Point {
  @place(circle, circle.number("cx"), circle.number("cy"), seconds)
}

pub fn Scene.ends(self, line: Element, seconds: F64) -> (Point, Point) {
  (
    @place(line, line.number("x1"), line.number("y1"), seconds),
    @place(line, line.number("x2"), line.number("y2"), seconds),
  )
}

// The corners of a path of straight lines, or the dots of a path of dots.
pub fn Scene.points(self, path: Element) -> List<Point> {
  path.text("d").replace("M", " ").replace("h0", "").words().map(pair => {
    [x, y] = pair.split(',').map(number) else panic("not a point: {pair}")
    @place(path, x, y)
  })
}
