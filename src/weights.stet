// Where the fiber went by weight. The ledger's counts can't tell that, since short waste is light.

// A fiber's length in micrometers, times its micrograms to the meter.
pub type Picograms = Int where it >= 0

pub const kilogram = 1_000_000_000_000_000

// The headings are the ledger's.
pub data Weights {
  delivered: Picograms = 0,
  inside: Picograms = 0,
  short_waste: Picograms = 0,
  start_up_waste: Picograms = 0,
}

// The share of what goes through a pass that stays in the rope. Short fibers drop out during the
// start-up too, so comparing them with just what's delivered would overstate the loss.
pub fn Weights.kept_share(self) -> F64 {
  kept = @delivered + @start_up_waste
  F64(kept) / F64(kept + @short_waste)
}
