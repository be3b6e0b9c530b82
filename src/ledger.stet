import ./mill { Hundredths }

// The account of where the fibers went. After a break, each piece counts as a fiber.
pub data Ledger {
  entered: Size,
  breaks: Size,
  delivered: Size,
  inside: Size,          // still in the machine when it stopped
  short_waste: Size,     // too short to stay in the rope
  start_up_waste: Size,  // pulled off before the machine had settled
}

// Every fiber that entered, and one more piece for each break, is delivered, inside or waste.
pub spec fn is_balanced(ledger: Ledger) -> Bool {
  ledger.entered + ledger.breaks
    == ledger.delivered + ledger.inside + ledger.short_waste + ledger.start_up_waste
}

// The account before any pass, when all the fibers are ready for the next machine.
pub fn Ledger.new(fibers: Size) -> Ledger {
  Ledger {
    entered: fibers,
    breaks: 0,
    delivered: fibers,
    inside: 0,
    short_waste: 0,
    start_up_waste: 0,
  }
}

// The account of this much of the line together with the pass that it feeds.
pub fn Ledger.followed_by(self, next: Ledger) -> Ledger {
  proved require next.entered == @delivered
  claim if is_balanced(self) and is_balanced(next) { is_balanced(result) }

  Ledger {
    entered: @entered,
    breaks: @breaks + next.breaks,
    delivered: next.delivered,
    inside: @inside + next.inside,
    short_waste: @short_waste + next.short_waste,
    start_up_waste: @start_up_waste + next.start_up_waste,
  }
}

// Breaks for every 100 fibers that went through, rounded up so that it's never understated. Fibers
// that are still inside haven't been put to the test, and counting them would flatter a short
// sample. Returns none if nothing went through.
pub fn Ledger.breaks_percent(self) -> Hundredths? {
  claim (result is none) == (@entered <= @inside)
  claim if result is some(percent) {
    (percent.units - 1) * (@entered - @inside)
      < @breaks * 100_00
      <= percent.units * (@entered - @inside)
  }

  if @entered <= @inside { return none }
  Hundredths.units((@breaks * 100_00).ceil_div(@entered - @inside))
}
