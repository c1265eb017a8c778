// What the page says about the sketch.
import ./curtain { Curtain }
import ./sketch { Sketch }
import ./studio { Tool }

pub const lost_hem =
  "That rail is too low, so the hem was removed, along with any draft. Undo brings them back."

pub const lost_panel =
  "The browser couldn't find this sketch's panel. Reload, or open the panel again."

pub const full_storage =
  "Storage is full, so your changes can't be saved without erasing an earlier drawing."

pub fn hint(tool: Tool, sketch: Sketch, hung: Curtain?) -> Text {
  folds = hung?.cloth().fold_count() else 0
  match tool {
    :rail if sketch.rail is none => "First, drag across the picture to draw a rail."
    :rail => "Drag across the picture to hang the cloth from a new rail."
    :hem if sketch.hem is none =>
      "Now draw a wavy hem below it. Every time you double back, you get a fold."
    :hem => "Drag across the picture to draw a new hem. Double back to make a fold."
    :draft if sketch.draft is none and sketch.panel is not none =>
      "Sweep a third stroke sideways. It's a draft, and it blows the cloth that way."
    :draft if sketch.draft is none =>
      "Sweep a third stroke sideways. It's a draft, and it blows the cloth toward a bather's leg."
    :draft => "Sweep a new draft, to the left or the right. A longer stroke blows harder."
    :folds if folds == 0 => "This hem never doubles back, so it has no folds to turn."
    :folds => "Blue dots show what's hidden. Press a pin to bring the other side to the front."
    :panel => "Drag the panel into place under the cloth. Zoom brings it closer."
    :in_front => "Draw round a part of the panel, such as an arm, and the cloth goes behind it."
  }
}

pub fn light(angle: Int) -> Text {
  if angle == 0 { return "from the front" }
  "{angle.abs()}° from the {if angle < 0 { "left" } else { "right" }}"
}

pub fn summary(sketch: Sketch, hung: Curtain?) -> Text {
  if sketch.rail is none { return "A blank page" }
  curtain = hung else return "A bare rail"
  folds = curtain.cloth().fold_count().with_noun("fold", "folds")
  "{folds}, {sketch.stripe_count} {sketch.pattern.counted}"
}
