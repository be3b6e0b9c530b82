// Which yarns the machines can make from the carded rope, going by weight alone.
import ./aim { Tex }
import ./mill { Pass, RopeCount }

// The lightest and the heaviest yarn, in tex.
pub data Reach { lightest: F64, heaviest: F64 }

// The reach with one rope in each pass. The rope's weights are after short waste, of which there
// may be more at the highest ratios than at the lowest.
pub fn Reach.new(passes: [Pass], fed_at_highest: F64, fed_at_lowest: F64) -> Reach {
  var lightest = fed_at_highest
  for pass in passes { lightest /= F64(pass.machine.max_ratio) }
  Reach { lightest, heaviest: fed_at_lowest }
}

// An order is in hundredths, so each end of a reach is taken to the nearest one.
fn rounded(tex: F64) -> F64 { (tex * 100.0).round() / 100.0 }

// How many carded ropes end up side by side in the yarn.
fn doublings(ropes: [RopeCount]) -> F64 {
  var product = 1.0
  for count in ropes { product *= F64(count) }
  product
}

fn Reach.is_too_light(self, ropes: [RopeCount], target: Tex) -> Bool {
  rounded(@heaviest * doublings(ropes)) < F64(target.units) / 100.0
}

// Whether some ratios give the target with these ropes.
pub fn Reach.allows(self, ropes: [RopeCount], target: Tex) -> Bool {
  rounded(@lightest * doublings(ropes)) <= F64(target.units) / 100.0
    and not @is_too_light(ropes, target)
}

pub fn Reach.with_any_ropes(self, passes: [Pass]) -> Reach {
  most = doublings(passes.map(pass => pass.machine.capacity))
  Reach { lightest: rounded(@lightest), heaviest: rounded(@heaviest * most) }
}

// Returns the ropes for each pass that reach the target with the least drawing, or none if no ropes
// do. A machine with a low top ratio can leave a hole between one rope count and the next.
pub fn Reach.fewest_ropes(self, passes: [Pass], target: Tex) -> List<RopeCount>? {
  // Only the product matters, so just one choice is kept for each. It's the one that combines
  // latest, which keeps the ropes between the passes light.
  var choices: List<List<RopeCount>> = [[]]
  for pass in passes {
    var longer = Map<u64, List<RopeCount>>()
    for count in 1..=pass.machine.capacity {
      for earlier in choices {
        if count > 1 and not @is_too_light(earlier + [count - 1], target) { continue }
        ropes = earlier + [count]
        longer[doublings(ropes).bits()] = ropes
      }
    }

    choices = longer.values()
  }

  choices.filter(ropes => @allows(ropes, target)).min_by(ropes => doublings(ropes))
}
