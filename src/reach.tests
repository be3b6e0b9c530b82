import ./helpers { pass_of }
import ./mill { Ratio }

fn machines(capacities: [RopeCount], max_ratio: Ratio) -> List<Pass> {
  capacities.map(capacity => {
    var pass = pass_of(90, 1, 1)
    pass.machine.capacity = capacity
    pass.machine.max_ratio = max_ratio
    pass
  })
}

fn ropes_for(passes: [Pass], target: Tex) -> List<RopeCount>? {
  Reach(passes, 1000.0, 1000.0).fewest_ropes(passes, target)
}

test "both ends of the reach can be ordered, and nothing beyond them" {
  passes = machines([4, 3], 12)
  expect Reach(passes, 1000.0, 1000.0).with_any_ropes(passes)
    == Reach { lightest: 6.94, heaviest: 12_000.0 }
  expect ropes_for(passes, 6.94) == [1, 1] and ropes_for(passes, 12_000) == [4, 3]
  expect ropes_for(passes, each(6.93, 12_000.01)) is none
}

test "a weight can fall between two rope counts" {
  passes = machines([2], 1.6)
  expect ropes_for(passes, 1000) == [1] and ropes_for(passes, 1250) == [2]
  expect ropes_for(passes, each(1000.01, 1249.99)) is none
}

type Capacity = Int where 1 <= it <= 6
type RatioNearOne = Ratio where it <= 1.1
type WholeTex = Int where 500 <= it <= 60_000

test "the fewest ropes are those that trying every choice finds" (
  capacities: [Capacity; 3],
  max_ratio: RatioNearOne,
  tex: WholeTex,
) {
  passes = machines(capacities.map(capacity => RopeCount(capacity)), max_ratio)
  var products = List<F64>()
  for a in 1..=capacities[0] {
    for b in 1..=capacities[1] {
      for c in 1..=capacities[2] {
        heaviest = F64(1000 * a * b * c)
        if heaviest / F64(max_ratio).powi(3) - 0.005 < F64(tex) <= heaviest {
          products.push(F64(a * b * c))
        }
      }
    }
  }

  expect ropes_for(passes, Tex(tex)).map(ropes => doublings(ropes)) == products.min()
}
