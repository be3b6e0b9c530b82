// How much carded fleece to weigh out for an order.
import ./mill { Hundredths, Lot, Percent }
import ./weights { Weights, kilogram }

pub type Kg = Hundredths where 0.01 <= it <= 100_000

// Kilograms, as finely as fleece is weighed out.
pub type FleeceKg = Decimal(1)

// Once what is lost just once has been taken out, the rest of the fleece divides into yarn and
// short waste as the sample did. This says that the yarn then comes to the order. All but `sample`
// are in hundredths of a kilogram.
pub spec fn delivers(fleece: Int, ordered: Int, sample: Weights) -> Bool {
  running = fleece * 10_000_000_000_000 - sample.start_up_waste - sample.inside
  running * sample.delivered
    >= ordered * 10_000_000_000_000 * (sample.delivered + sample.short_waste)
}

fn picograms_needed(ordered: Kg, sample: Weights) -> i128 {
  require sample.delivered > 0

  yarn = i128(ordered.units) * (kilogram / 100)
  with_waste = yarn * (sample.delivered + sample.short_waste)
  (with_waste + sample.delivered - 1) / sample.delivered + sample.start_up_waste + sample.inside
}

fn share_of(picograms: i128, share: Percent) -> FleeceKg {
  require picograms >= 0

  // It's rounded up, and by less than a tenth of a kilogram.
  claim (result.units - 1) * kilogram * 1000
    < picograms * share.units
    <= result.units * kilogram * 1000

  step = i128(kilogram / 10) * 100_00
  FleeceKg.units(Int((picograms * share.units + step - 1) / step))
}

// Returns how much of each lot delivers the order, at the losses of this sample.
pub fn weigh_out(ordered: Kg, lots: [Lot], sample: Weights) -> List<FleeceKg> {
  require sample.delivered > 0
  claim result.size == lots.size
  claim every index, lot in lots {
    result[index] == share_of(picograms_needed(ordered, sample), lot.share_percent)
  }

  claim if lots.sum(lot => lot.share_percent.units) == 100_00 {
    delivers(10 * result.sum(amount => amount.units), ordered.units, sample)
  }

  needed = picograms_needed(ordered, sample)
  var amounts = List<FleeceKg>()
  for index, lot in lots {
    invariant amounts.sum(amount => amount.units) * kilogram * 1000
      >= needed * lots[..index].sum(done => done.share_percent.units)

    amounts.push(share_of(needed, lot.share_percent))
  }

  amounts
}
