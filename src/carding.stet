// Makes the rope that is fed to the first pass, by drawing fibers from the measured lots.
import math { pi }
import random { Rng }
import ./mill { CardedRope, Lot }
import ./rope { Fiber, Rope, meter, mm }

const alpaca_grams_per_cm3 = 1.31

// A run holds every fiber in memory, and a recommendation makes several runs at once.
pub const max_fibers = 10_000_000

// A carded rope swells and narrows over about this distance.
const swell_length = 200 * mm

pub data TooManyFibers {}

fn millitex(lot: Lot) -> u16 {
  microns = F64(lot.microns)
  weight = pi / 4.0 * microns * microns * alpaca_grams_per_cm3
  u16(weight.round().to_int() else panic("a fiber's width is in range"))
}

// Shares are by weight, so a lot of short or fine fibers needs more of them to make up its share.
fn fiber_count(carded: CardedRope, lot: Lot) -> Int {
  mean_length_mm = lot.lengths_mm.sum(length => F64(length)) / F64(lot.lengths_mm.size)
  fiber_grams = F64(millitex(lot)) * mean_length_mm * 1e-9
  lot_grams = F64(carded.grams_per_m) * F64(carded.sample_m) * F64(lot.share_percent) / 100.0
  (lot_grams / fiber_grams).round().to_int() else panic("weights and lengths are in range")
}

// The rope's relative thickness at every `swell_length`. It changes linearly in between.
type Swells { levels: List<F64>, highest: F64 }

fn Swells.new(carded: CardedRope, edit rng: Rng) -> Swells {
  // Levels that are uniform within ±a, joined by straight lines, have a variance of a² / 4.5.
  amplitude = F64(carded.unevenness_percent) / 100.0 * F64.sqrt(4.5)
  count = carded.sample_m * meter / swell_length + 1
  Swells {
    levels: List.filled_by(count, _ => 1.0 + amplitude * (2.0 * rng.float() - 1.0)),
    highest: 1.0 + amplitude,
  }
}

// Picks a place on the rope, with a chance that is in proportion to its thickness.
fn Swells.pick_position(self, edit rng: Rng) -> Int {
  loop {
    position = rng.below((@levels.size - 1) * swell_length)
    before = @levels[position / swell_length]
    after = @levels[position / swell_length + 1]
    level = before + (after - before) * F64(position % swell_length) / F64(swell_length)
    if rng.float() * @highest < level { return position }
  }
}

pub fn card(carded: CardedRope, lots: [Lot], edit rng: Rng) -> Rope {
  claim if succeeds { result.holds_its_fibers() }

  if lots.sum(lot => fiber_count(carded, lot)) > max_fibers { fail TooManyFibers {} }

  swells = Swells(carded, edit rng)
  var fibers = List<Fiber>()
  for lot in lots {
    weight = millitex(lot)
    stretch = lot.stretch_percent.units / 10
    for _ in 0..fiber_count(carded, lot) {
      measured = rng.choice(lot.lengths_mm) else panic("a lot has lengths")
      fibers.push(Fiber {
        head: swells.pick_position(edit rng),
        length: measured.units * mm / 100,
        millitex: weight,
        stretch_per_mille: u16(rng.between(stretch / 2, stretch + stretch / 2)),
      })
    }
  }

  Rope { length: carded.sample_m * meter, fibers }
}
