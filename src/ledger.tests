fn with_breaks(entered: Size, inside: Size, breaks: Size) -> Ledger {
  Ledger { ..Ledger(entered), inside, breaks, delivered: entered - inside + breaks }
}

test "breakage is taken over the fibers that went through, and a single break shows" {
  expect with_breaks(1100, 100, 20).breaks_percent() == 2
  expect with_breaks(1_000_000, 0, 1).breaks_percent() == 0.01
  expect with_breaks(1_000_000, 0, 0).breaks_percent() == 0
  expect with_breaks(5, 5, 1).breaks_percent() is none
}
