// SVG's own animation elements, which play without a script.
//
// Html's templates refuse data in an animation's values, so this module writes the elements itself.
// That's safe because its functions take only numbers.
import markup

// Every animation lasts for the whole routine, and loops. Times are given in counts.
pub data Loop { counts: F64, seconds: F64 }

// The value that an attribute has at a count. The first key is at 0, and the last at the end.
pub data Key { count: F64, value: F64 }

pub table Attribute | opening: Str {
  rotation          | "animateTransform attributeName='transform' type='rotate'"
  dash_offset       | "animate attributeName='stroke-dashoffset'"
}

pub fn Loop.animate(self, attribute: Attribute, keys: [Key]) -> Html {
  times = keys.map(key => (key.count / @counts).round_to(9).without_exponent()).join(";")
  values = keys.map(key => key.value.round_to(2).without_exponent()).join(";")
  markup.any_html(
    "<{attribute.opening} dur='{@seconds.to_fixed(6)}s' repeatCount='indefinite' "
      + "keyTimes='{times}' values='{values}'/>\n"
  )
}
