// Packings and dies to start from.
import shading { Vec2, vec2 }
import ./die { Die }
import ./dough { Dough, Flavor, Packing }
import ./grid
import ./setup { Setup }

pub table Recipe | label: Str       | note: Str {
  tricolore      | "Tricolore"      | "Layers packed along the barrel come out as stripes."
  chevrons       | "Chevrons"       | "Flat slabs go in. The middle runs ahead, and they come out as arrows."
  feathers       | "Feathers"       | "Round pellets are drawn out into flames, and longest at the edges."
  race           | "Soft and stiff" | "The halves start level, but the soft saffron overtakes the stiff ink."
  tagliatelle    | "Tagliatelle"    | "Dividers part the dough into three ribbons, each with its own stripes."
  harlequin      | "Harlequin"      | "A flat plate makes dead corners. See which checks never leave."
  blank          | "Plain dough"    | "Nothing but egg dough. Pick a color, and pack it your own way."
}

pub fn Recipe.setup(self) -> Setup {
  Setup { packing: Packing.shaped(at => @dough_at(at)), die: Die.shaped(at => @has_metal_at(at)) }
}

fn Recipe.dough_at(self, at: Vec2) -> Dough {
  match self {
    :tricolore => layers(
      [:spinach, :spinach, :egg, :egg, :tomato, :tomato, :egg, :egg, :spinach, :spinach],
      at.y / 6.4,
    )
    :chevrons => layers([:egg, :tomato, :saffron, :egg, :spinach, :egg, :beet], at.x / 5)
    :feathers => pellets(at)
    :race => race(at)
    :tagliatelle => layers(
      [:beet, :egg, :beet, :spinach, :saffron, :spinach, :tomato, :egg, :tomato],
      at.y / 7.12,
    )
    :harlequin => layers([:ink, :egg, :tomato, :egg], (at.x / 8).floor() + (at.y / 8).floor())
    :blank => Dough { flavor: :egg }
  }
}

fn Recipe.has_metal_at(self, at: Vec2) -> Bool {
  match self {
    :tricolore | :chevrons | :blank => is_outside_funnel(at, 20)
    :feathers | :race => is_outside_funnel(at, 24)
    :tagliatelle => is_outside_funnel(at, 32) or is_in_divider(vec2(at.x, off_center(at) - 6))
    :harlequin => at.x > 116 and off_center(at) > 10
  }
}

// The flavors in turn, over and over, with one for each whole number.
fn layers(flavors: [Flavor], position: F32) -> Dough {
  Dough { flavor: flavors[position.floor().to_int_clamped().floor_mod(flavors.size)] }
}

fn pellets(at: Vec2) -> Dough {
  column = (at.x / 12).floor()
  offset = vec2(at.x.floor_mod(12) - 6, (at.y + column * 8).floor_mod(16) - 8)
  if offset.length() > 5.6 { return Dough { flavor: :egg } }
  if offset.length() < 2.6 { return Dough { flavor: :saffron } }
  layers([:beet, :spinach, :tomato], column)
}

// Bars mark each half, so that it's plain how far each has gone.
fn race(at: Vec2) -> Dough {
  is_bar = at.x.floor_mod(16) < 6
  if at.y < 32 {
    Dough { flavor: if is_bar { :tomato } else { :saffron }, firmness: :soft }
  } else {
    Dough { flavor: if is_bar { :egg } else { :ink }, firmness: :stiff }
  }
}

fn off_center(at: Vec2) -> F32 { (at.y - F32(grid.rows) / 2).abs() }

fn is_outside_funnel(at: Vec2, opening: F32) -> Bool {
  off_center(at) > opening / 2 + max(119.5 - at.x, 0)
}

// A blade that starts a little before the funnel's throat. `at.y` is measured from its middle.
fn is_in_divider(at: Vec2) -> Bool { at.x > 116 and -2 < at.y < 0 }
