// SVG's own animation elements, which play without a script.
//
// Html's templates refuse data in an animation's values, so this module writes the elements itself.
// That's safe because its functions take only numbers.
import markup

// Every animation lasts for the whole routine, and loops. Times are given in counts.
pub data Loop { counts: F64, seconds: F64 }

// The value that an attribute has at a count. The first key is at 0, and the last at the end.
pub data Key { count: F64, value: F64 }

pub table Attribute | opening: Str {
  rotation          | "animateTransform attributeName='transform' type='rotate'"
  shift             | "animateTransform attributeName='transform' type='translate'"
  dash_offset       | "animate attributeName='stroke-dashoffset'"
  visibility        | "animate attributeName='opacity' calcMode='discrete'"
}

pub fn Loop.animate(self, attribute: Attribute, keys: [Key]) -> Html {
  times = keys.map(key => (key.count / @counts).round_to(9).without_exponent()).join(";")
  values = keys.map(key => key.value.round_to(2).without_exponent()).join(";")
  markup.any_html(
    "<{attribute.opening} dur='{@seconds.to_fixed(6)}s' repeatCount='indefinite' "
      + "keyTimes='{times}' values='{values}'/>\n"
  )
}

// Makes keys for part of the loop last for all of it, by holding their first and last values.
pub fn Loop.held(self, keys: [Key]) -> List<Key> {
  require keys.size > 0

  var whole = copy keys
  if keys[0].count > 0.0 { whole.insert(0, Key { ..keys[0], count: 0.0 }) }
  last = keys[keys.size - 1]
  if last.count < @counts { whole.push(Key { ..last, count: @counts }) }
  whole
}

// Shows `content` only between the two counts of each pair. The pairs have to be in order. A viewer
// that can't animate shows what's there at the start.
pub fn Loop.during(self, spans: [(F64, F64)], content: Html) -> Html {
  (first_count, _) = spans.first() else return ""

  var keys: List<Key> = [Key { count: 0.0, value: 0.0 }]
  for (from, to) in spans {
    keys.push(Key { count: from, value: 1.0 })
    keys.push(Key { count: to, value: 0.0 })
  }

  opacity = if first_count == 0.0 { 1 } else { 0 }
  "<g opacity='{opacity}'>{@animate(:visibility, keys)}{content}</g>\n"
}
