// The account of where the fibers went. After a break, each piece counts as a fiber.
pub data Ledger {
  entered: Size,
  breaks: Size,
  delivered: Size,
  inside: Size,          // still in the machine when it stopped
  short_waste: Size,     // too short to stay in the rope
  start_up_waste: Size,  // pulled off before the machine had settled
}

// Every fiber that entered, and one more piece for each break, is delivered, inside or waste.
pub spec fn is_balanced(ledger: Ledger) -> Bool {
  ledger.entered + ledger.breaks
    == ledger.delivered + ledger.inside + ledger.short_waste + ledger.start_up_waste
}
