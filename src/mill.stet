// What the operator enters: the fleece, the machines and their settings. Every range is checked
// here, as the file is read. The ranges are far wider than any real mill needs.
import json { Json }

pub type Hundredths = Decimal(2)
pub type Percent = Hundredths where 0 <= it <= 100
pub type Ratio = Hundredths where 1 <= it <= 200
pub type GapMm = Int where 20 <= it <= 1000
pub type NotchMm = Int where 1 <= it <= 1000
pub type RopeCount = Int where 1 <= it <= 64

pub type LengthMm = Hundredths where 1 <= it <= 600
pub type Microns = Hundredths where 5 <= it <= 150
pub type GramsPerM = Hundredths where 0.01 <= it <= 1000
pub type Unevenness = Hundredths where 0 <= it <= 40
pub type SampleM = Int where 1 <= it <= 10_000
pub type HoldMm = Int where 1 <= it <= 10_000
pub type Name = Text where not it.is_blank(), "can't be blank"
pub type Lengths = List<LengthMm> where it.size > 0, "needs at least one measured length"

// One kind of fleece in the blend.
pub data Lot {
  name: Name,
  share_percent: Percent,  // by weight
  microns: Microns,
  stretch_percent: Percent = 35,  // how far an average fiber stretches before it breaks
  lengths_mm: Lengths,
}

pub type Blend = List<Lot>
  where it.sum(lot => lot.share_percent.units) == 100_00, "the shares have to add up to 100"

// The carded rope that is fed to the first pass.
pub data CardedRope {
  grams_per_m: GramsPerM,
  unevenness_percent: Unevenness = 5,
  sample_m: SampleM = 20,  // how much of it to follow
}

pub data Machine {
  name: Name,
  capacity: RopeCount,
  min_gap_mm: GapMm,
  max_gap_mm: GapMm,
  notch_mm: NotchMm = 1,  // from one gap that it can be set to, to the next
  max_ratio: Ratio,
  // How far fast fibers have to slide past a floating one, on average, to carry it off. Pins and
  // aprons raise it.
  hold_mm: HoldMm = 40,
} where min_gap_mm <= max_gap_mm, "min_gap_mm is above max_gap_mm"

// The gap is a whole number of notches above the narrowest, and doesn't pass the widest gap.
pub spec fn is_notch(gap_mm: Int, machine: Machine) -> Bool {
  count = (gap_mm - machine.min_gap_mm) / machine.notch_mm
  count >= 0
    and gap_mm == machine.min_gap_mm + count * machine.notch_mm
    and gap_mm <= machine.max_gap_mm
}

pub fn Machine.has_notch_at(self, gap_mm: Int) -> Bool {
  claim result == is_notch(gap_mm, self)

  @min_gap_mm <= gap_mm <= @max_gap_mm and (gap_mm - @min_gap_mm) % @notch_mm == 0
}

// The widest notch that is no wider than this gap, or else the narrowest of all.
pub fn Machine.round_down(self, gap_mm: Int) -> GapMm {
  claim is_notch(result, self)

  above_min = gap_mm.clamp(@min_gap_mm, @max_gap_mm) - @min_gap_mm
  @min_gap_mm + above_min / @notch_mm * @notch_mm
}

// The narrowest notch that is no narrower than this gap, or else the widest of all.
pub fn Machine.round_up(self, gap_mm: Int) -> GapMm {
  claim is_notch(result, self)

  @round_down(min(gap_mm, @max_gap_mm) + @notch_mm - 1)
}

pub fn Machine.widest_notch(self) -> GapMm {
  claim is_notch(result, self) and result + @notch_mm > @max_gap_mm

  @round_down(@max_gap_mm)
}

// One trip through a machine. A setting that the machine can't take is not a Pass.
pub data Pass { gap_mm: GapMm, ratio: Ratio, ropes: RopeCount, machine: Machine }
  where ropes <= machine.capacity, "has more ropes than the machine's capacity",
    machine.min_gap_mm <= gap_mm <= machine.max_gap_mm, "has a gap outside the machine's range",
    machine.has_notch_at(gap_mm), "has a gap that isn't one of the machine's notches",
    ratio <= machine.max_ratio, "has a ratio above the machine's max_ratio"

pub type Passes = List<Pass> where it.size > 0, "needs at least one pass"

pub data Mill {
  seed: Int = 1,
  max_breaks_percent: Percent,
  rope: CardedRope,
  lots: Blend,
  passes: Passes,
}

Mill is Json

// A misspelled name is refused, since the default that it left in place would go unnoticed.
pub fn parse(source: [u8]) -> Mill { json.decode_strict<Mill>(source) }

// Returns the mill file `source` with this seed and setting. It's edited as JSON, so
// that what the operator left out stays out.
pub fn rewrite(source: [u8], seed: Int, passes: [Pass]) -> Text {
  var tree = json.parse(source).tree()
  put_number(edit tree, ["seed"], "{seed}")
  for index, pass in passes {
    place = "{index}"
    put_number(edit tree, ["passes", place, "gap_mm"], "{pass.gap_mm}")
    put_number(edit tree, ["passes", place, "ratio"], pass.ratio.text().without_trailing_zeros())
    put_number(edit tree, ["passes", place, "ropes"], "{pass.ropes}")
  }

  json.pretty(tree.json()) + "\n"
}

fn put_number(edit tree: json.Tree, path: [Str], digits: Str) {
  number = json.Number.of(digits) else panic("it was printed from a number")
  if not tree.put_at(path, :number(number)) { panic("the file has every pass") }
}

pub const example: [u8] = embed "../examples/mill.json"
