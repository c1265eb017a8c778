// What the cloth is printed with, and how much it hides.

pub const least_opacity = 20
pub const full_opacity = 100
pub const opacity_step = 5

// In percent.
pub type Opacity = Int where least_opacity <= it <= full_opacity and it % opacity_step == 0

// From 0 to 1, as a canvas and an SVG take it.
pub fn alpha_of(opacity: Opacity) -> F64 { F64(opacity) / 100.0 }

pub table Pattern | label: Str | counted: Str {
  stripes         | "Stripes"  | "stripes"
  dots            | "Dots"     | "columns of dots"
  checks          | "Checks"   | "checks across"
}

pub table Palette | label: Str | ground: Literal | print: Literal | shade: Literal {
  tomato          | "Tomato"   | "#fff6e3"       | "#e8503a"      | "#47142f"
  harbor          | "Harbor"   | "#f6fbff"       | "#2563ae"      | "#141c52"
  lemon           | "Lemon"    | "#ffd447"       | "#fffbea"      | "#6b2a10"
  fern            | "Fern"     | "#2f7d5b"       | "#d9efc4"      | "#062226"
  velvet          | "Velvet"   | "#a01838"       | "#f0b44c"      | "#1d0216"
  ink             | "Ink"      | "#ffffff"       | "#37333d"      | "#17141c"
}
