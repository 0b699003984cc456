// The picture's look is kept in style.svg. Where the code needs one of its colors or sizes, that's
// read from there as the program is built, and the build fails if it's missing.
import markup

pub const definitions: Html = embed "style.svg"

// What the rule that begins with `selector` gives for a property. Each rule is on one line.
pub fn value(selector: Str, property: Str) -> Text {
  rule = definitions.text()
      .lines()
      .first_where(line => line.words().first()?.trim_suffix(",") == selector)
    else panic("style.svg has no rule for {selector}")
  (_, some(rest)) = rule.cut_text(" {property}: ") else panic("{selector} has no {property}")
  rest.cut(';').0.trim_suffix(" }")
}

// In pixels.
pub fn font_size(selector: Str) -> F64 {
  value(selector, "font-size").trim_suffix("px").to_float() else panic("a size is in pixels")
}
