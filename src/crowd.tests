// Both ends are in cells, and may be outside the gap.
type End = Int where -5 <= it <= 25
data Span { tail: End, head: End } where tail <= head

fn cells_shared(a: Span, b: Span) -> Int {
  max(0, min(min(a.head, b.head), 20) - max(max(a.tail, b.tail), 0))
}

test "the fast share is what comparing with every neighbor gives" (
  slow: List<Span>,
  fast: List<Span>,
  floating: Span,
) {
  var crowd = Crowd(40 * mm)
  crowd.add_fast(0, 30 * mm)
  crowd.settle()
  crowd.clear()

  for span in slow { crowd.add_slow(span.tail * 2 * mm, span.head * 2 * mm) }
  for span in fast { crowd.add_fast(span.tail * 2 * mm, span.head * 2 * mm) }
  crowd.settle()

  pulling = fast.sum(span => cells_shared(span, floating))
  holding = slow.sum(span => cells_shared(span, floating))
  expect crowd.fast_share(floating.tail * 2 * mm, floating.head * 2 * mm)
    == if pulling == 0 { 0.0 } else { F64(pulling) / F64(pulling + holding) }
}
