// The passes, mills and checks that tests share.
import ./line { Sample }
import ./mill {
  CardedRope, GapMm, GramsPerM, HoldMm, Hundredths, Lot, Machine, Mill, NotchMm, Pass, Ratio,
  RopeCount, SampleM,
}

// A setting of a small frame, which most tests use.
pub fn pass_of(gap_mm: GapMm, ratio: Ratio, ropes: RopeCount) -> Pass {
  machine = Machine { name: "frame", capacity: 4, min_gap_mm: 40, max_gap_mm: 100, max_ratio: 8 }
  Pass { gap_mm, ratio, ropes, machine }
}

// For generated inputs, these are the settings that the frame of `pass_of` takes.
pub type FrameGap = Int where 40 <= it <= 100
pub type FrameRatio = Ratio where it <= 8
pub type FrameRopes = Int where 1 <= it <= 4
pub data FramePass { gap_mm: FrameGap, ratio: FrameRatio, ropes: FrameRopes }

// And these are the settings that a mill file can have.
pub data AnyPass { gap_mm: GapMm, ratio: Ratio, ropes: RopeCount, hold_mm: HoldMm }

// The setting, on a machine that takes any.
pub fn AnyPass.pass(self) -> Pass {
  machine = Machine {
    name: "frame",
    capacity: 64,
    min_gap_mm: 20,
    max_gap_mm: 1000,
    max_ratio: 200,
    hold_mm: @hold_mm,
  }

  Pass { gap_mm: @gap_mm, ratio: @ratio, ropes: @ropes, machine }
}

// A machine that has one gap and takes one rope, so that only its ratio can be chosen.
pub fn fixed_pass(gap_mm: GapMm, max_ratio: Ratio) -> Pass {
  machine = Machine {
    name: "frame",
    capacity: 1,
    min_gap_mm: gap_mm,
    max_gap_mm: gap_mm,
    max_ratio,
  }

  Pass { gap_mm, ratio: 1, ropes: 1, machine }
}

// The same setting, on a machine with these notches.
pub fn notched(pass: Pass, min_gap_mm: GapMm, max_gap_mm: GapMm, notch_mm: NotchMm) -> Pass {
  Pass { ..pass, machine: Machine { ..pass.machine, min_gap_mm, max_gap_mm, notch_mm } }
}

// A mill with a few thousand fibers, so that a run is quick.
pub fn small_mill() -> Mill {
  Mill {
    max_breaks_percent: 5,
    rope: CardedRope { grams_per_m: 0.05, unevenness_percent: 15, sample_m: 4 },
    lots: [
      Lot { name: "long", share_percent: 70, microns: 25, lengths_mm: [40, 45, 50, 55, 60, 70] },
      Lot { name: "short", share_percent: 30, microns: 25, lengths_mm: [10, 20, 25, 30] },
    ],
    passes: [pass_of(90, 4, 2), pass_of(90, 4, 2)],
  }
}

// One pass, and an even rope of 100 tex with no short fibers. A yarn of 25.72 tex is 40 across.
pub fn plain_mill() -> Mill {
  Mill {
    max_breaks_percent: 2,
    rope: CardedRope { grams_per_m: 0.1, unevenness_percent: 0, sample_m: 4 },
    lots: [Lot { name: "white", share_percent: 100, microns: 25, lengths_mm: [70, 80, 90] }],
    passes: [pass_of(100, 4, 1)],
  }
}

// The plain mill with a rope of 1,000 tex, on a frame whose gap is fixed at 100 mm.
pub fn frame_mill() -> Mill {
  var mill = plain_mill()
  mill.rope = CardedRope { grams_per_m: 1, unevenness_percent: 0, sample_m: 10 }
  mill.passes = [Pass { ..fixed_pass(100, 12), ratio: 4 }]
  mill
}

// The frame has notches at 92, 102, 112 and 122 mm, and is set to this one.
pub fn notched_mill(gap_mm: GapMm) -> Mill {
  var mill = frame_mill()
  mill.passes = [notched(Pass { ..fixed_pass(gap_mm, 12), ratio: 4 }, 92, 125, 10)]
  mill
}

// There is just one setting to try, and few fibers.
pub fn quick_mill() -> Mill {
  var mill = plain_mill()
  mill.rope.sample_m = 2
  mill.passes = [Pass { ..fixed_pass(100, 12), ratio: 2 }]
  mill
}

// The present setting needs 8 m of rope.
pub fn wide_mill(sample_m: SampleM) -> Mill {
  var mill = frame_mill()
  mill.rope = CardedRope { grams_per_m: 1, unevenness_percent: 10, sample_m }
  mill.lots[0].lengths_mm = [50, 70, 90]
  mill.passes = [notched(Pass { ..fixed_pass(990, 4), ratio: 2 }, 90, 990, 300)]
  mill.passes[0].machine.capacity = 2
  mill.passes[0].ropes = 2
  mill
}

// It makes 264.6 tex, and a hundredth more on the spinner's ratio takes it over the limit.
pub fn touchy_mill() -> Mill {
  var mill = frame_mill()
  mill.rope = CardedRope { grams_per_m: 0.5 }
  mill.lots = [Lot { ..mill.lots[0], microns: 30, stretch_percent: 45, lengths_mm: [78, 94, 95] }]
  mill.passes = [
    Pass { ..fixed_pass(80, 1.5), ratio: 1.5 },
    Pass { ..fixed_pass(50, 3), ratio: 1.26 },
  ]
  mill.passes[1].machine.name = "spinner"
  mill
}

pub fn samples_of(mill: Mill) -> [Sample; 2] { [Sample(mill, 0), Sample(mill, 1)] }

// A test that calls this runs with the samples in both orders, so that either may be the one that
// decides.
pub fn either_way(mill: Mill) -> [Sample; 2] {
  first = each(0, 1)
  [Sample(mill, first), Sample(mill, 1 - first)]
}

// Whether no ratio can move by a hundredth to bring the yarn nearer to `tex`, in whole numbers.
pub fn is_exactly_nearest(grams_per_m: GramsPerM, passes: [Pass], tex: Hundredths) -> Bool {
  var fed = i128(grams_per_m.units) * 1000, drawn = i128(1)
  for pass in passes {
    fed *= 100 * pass.ropes
    drawn *= pass.ratio.units
  }

  passes.all(pass => [-1, 1].all(step => {
    now = pass.ratio.units
    moved = now + step
    not (100 <= moved <= pass.machine.max_ratio.units)
      or (fed - drawn / now * moved * tex.units).abs() * now
        >= (fed - drawn * tex.units).abs() * moved
  }))
}
