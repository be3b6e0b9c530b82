// Chooses ratios for a yarn's weight, by arithmetic. Throughout, `fed_tex` is what is left of one
// carded rope's weight after short waste.
import ./mill { Hundredths, Mill, Pass, Passes, Ratio }

pub type Tex = Hundredths where 1 <= it <= 100_000

pub fn fed_tex_of(mill: Mill, kept_share: F64) -> F64 {
  F64(mill.rope.grams_per_m.units * 10) * kept_share
}

pub fn yarn_tex(fed_tex: F64, passes: [Pass]) -> F64 {
  var tex = fed_tex
  for pass in passes { tex = tex * F64(100 * pass.ropes) / F64(pass.ratio.units) }
  tex
}

// How many tex the yarn is from the target.
pub fn miss(fed_tex: F64, passes: [Pass], target: Tex) -> F64 {
  (yarn_tex(fed_tex, passes) - F64(target)).abs()
}

// Moves the one ratio by a hundredth that helps most, or returns none if that brings the yarn no
// nearer.
fn nudge(fed_tex: F64, passes: Passes, target: Tex) -> Passes? {
  var best: Passes? = none, least = miss(fed_tex, passes, target)
  for index, pass in passes {
    for hundredths in [pass.ratio.units - 1, pass.ratio.units + 1] {
      if not (100 <= hundredths <= pass.machine.max_ratio.units) { continue }
      var moved = copy passes
      moved[index].ratio = Ratio.units(hundredths)
      if miss(fed_tex, moved, target) < least {
        least = miss(fed_tex, moved, target)
        best = moved
      }
    }
  }

  best
}

pub fn is_nearest(fed_tex: F64, passes: Passes, target: Tex) -> Bool {
  nudge(fed_tex, passes, target) is none
}

// Multiplies each wanted ratio's excess over 1, as far as its machine can follow. A ratio of 1 gets
// a tiny excess, so that it rises only once the others can't.
fn scaled(take passes: Passes, wanted: [F64], scale: F64) -> Passes {
  for index, edit pass in passes {
    hundredths = 100.0 * (1.0 + max(wanted[index] - 1.0, 1e-9) * scale)
    pass.ratio = Ratio.units(hundredths.round().to_int_clamped(100, pass.machine.max_ratio.units))
  }

  passes
}

// Returns the passes with ratios that come nearest to the target, and that share the drawing as the
// `wanted` ones do.
pub fn share_out(fed_tex: F64, passes: Passes, wanted: [F64], target: Tex) -> Passes {
  require wanted.size == passes.size

  // These bounds on the scale put every ratio at its lowest, and at its highest.
  var low = 1e-15, high = 1e15
  for _ in 0..40 {
    middle = (low * high).sqrt()
    if yarn_tex(fed_tex, scaled(copy passes, wanted, middle)) > F64(target) {
      low = middle
    } else {
      high = middle
    }
  }

  var aimed: Passes = scaled(passes, wanted, high)
  while nudge(fed_tex, aimed, target) is some(nearer) { aimed = nearer }
  aimed
}

// Corrects the passes' own ratios, unless they're as near as can be.
pub fn correct(fed_tex: F64, take passes: Passes, target: Tex) -> Passes {
  if is_nearest(fed_tex, passes, target) { return passes }
  share_out(fed_tex, passes, passes.map(pass => F64(pass.ratio)), target)
}
