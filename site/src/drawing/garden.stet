// Plants in the courtyard's corners, and falling petals. None of this touches the rules.
import browser
import math { tau }
import random { Rng }
import ../rules/courtyard { Courtyard }
import ../rules/grid { height, width }
import ../rules/vector { Vector, at }
import ./pen { Pen, between, disc, line, oval, ring, scattered }

// A corner has a branch if a tree's shade is near it, and otherwise pots, if there's room for them.
pub fn draw_plants(pen: Pen, courtyard: Courtyard) {
  var rng = random.new(courtyard.slabs.size)
  for corner in [at(0.0, 0.0), at(width, 0.0), at(0.0, height), at(width, height)] {
    inward = at((width / 2.0 - corner.x).sign(), (height / 2.0 - corner.y).sign())
    if has_tree_near(courtyard, corner) {
      draw_branches(pen, corner, inward, edit rng)
    } else if courtyard.bucket.distance_to(corner) > 220.0 {
      draw_pot(pen, corner + inward * 42.0, 29.0, edit rng)
      draw_pot(pen, corner + at(inward.x * 100.0, inward.y * 28.0), 18.0, edit rng)
    }
  }
}

fn has_tree_near(courtyard: Courtyard, corner: Vector) -> Bool {
  courtyard.light.shadows.any(shadow => {
    shadow is :leafy(center, radius) and center.distance_to(corner) < radius + 100.0
  })
}

fn draw_branches(pen: Pen, corner: Vector, inward: Vector, edit rng: Rng) {
  var twigs = List<Vector>()
  for (x, y) in [(175.0, 14.0), (128.0, 58.0), (72.0, 92.0), (14.0, 140.0)] {
    end = corner + at(inward.x * x, inward.y * y)
    bend = scattered(edit rng, corner.toward(end, 0.5), 12.0)
    line(pen, [corner, bend], 8.0, "#4d3628")
    line(pen, [bend, end], 4.0, "#4d3628")
    for share in [0.1, 0.35, 0.55, 0.75, 0.95] { twigs.push(corner.toward(end, share)) }
  }

  // The leaves go on in tiers, which are lighter toward the top.
  for lightness in [22.0, 31.0, 41.0] {
    for twig in twigs {
      for _ in 0..6 {
        draw_leaf(pen, scattered(edit rng, twig, 27.0), lightness, edit rng)
      }
    }
  }

  for twig in twigs {
    for _ in 0..3 {
      draw_blossom(pen, scattered(edit rng, twig, 28.0), "#f9ccd4", edit rng)
    }
  }
}

fn draw_leaf(pen: Pen, center: Vector, lightness: F64, edit rng: Rng) {
  color = "hsl({between(edit rng, 82.0, 118.0)} 38% {lightness + between(edit rng, 0.0, 6.0)}%)"
  oval(pen, center, between(edit rng, 7.0, 11.0), 4.2, tau * rng.float(), color)
}

fn draw_blossom(pen: Pen, center: Vector, color: Str, edit rng: Rng) {
  turn = rng.float()
  size = between(edit rng, 2.2, 3.4)
  for petal in 0..5 {
    disc(pen, center + Vector.polar(tau * (turn + F64(petal) / 5.0), size * 1.15), size, color)
  }

  disc(pen, center, size * 0.55, "#c9485f")
}

fn draw_pot(pen: Pen, center: Vector, radius: F64, edit rng: Rng) {
  disc(pen, center + at(6.0, 7.0), radius + 3.0, "#1b24483d")
  disc(pen, center, radius, "#43301f")
  ring(pen, center, radius, radius * 0.24, "#bb6238")
  for tier, lightness in [26.0, 35.0, 45.0] {
    reach = radius * (0.62 - 0.17 * F64(tier))
    for leaf in 0..9 {
      angle = tau * (F64(leaf) + rng.float() * 0.6 + F64(tier) * 0.5) / 9.0
      color = "hsl({between(edit rng, 95.0, 130.0)} 36% {lightness}%)"
      oval(pen, center + Vector.polar(angle, reach), reach, radius * 0.15, angle, color)
    }
  }

  for _ in 0..3 {
    draw_blossom(pen, scattered(edit rng, center, radius * 0.6), "#fff3d6", edit rng)
  }
}

// A petal's place depends only on the time, so there's nothing to store.
pub fn draw_petals(pen: Pen, seconds: F64) {
  for number in 0..9 {
    seed = F64(number)
    time = seconds + seed * 37.0
    x = (seed * 211.0 - time * (22.0 + seed * 2.0)).floor_mod(width + 40.0) - 20.0
    y = (seed * 97.0 + time * 13.0 + 16.0 * (time * 0.9).sin()).floor_mod(height + 40.0) - 20.0
    flutter = 1.2 + 2.0 * (time * 2.3).sin().abs()
    oval(pen, at(x + 9.0, y + 11.0), 4.6, flutter, time, "#1b244822")
    oval(pen, at(x, y), 4.6, flutter, time, "#f8bfca")
  }
}
