// Both ends are in cells. The window is from 5 to 25, and a span may reach beyond it.
type End = Int where 0 <= it <= 30
data Span { head: End, tail: End } where head <= tail

fn Span.fiber(self, shift: Int = 0) -> Fiber {
  length = (@tail - @head) * 2 * mm
  Fiber { head: @head * 2 * mm + shift, length, millitex: 600, stretch_per_mille: 350 }
}

fn cells_shared(a: Span, b: Span) -> Int { max(0, min(a.tail, b.tail) - max(a.head, b.head)) }

test "the fast share is what comparing with every neighbor gives" (
  fed: List<Span>,
  fast: List<Span>,
) {
  var crowd = Crowd(Rope { length: 61 * mm, fibers: fed.map(span => span.fiber()) }, 40 * mm)
  crowd.survey(0, fed.map(span => span.fiber()), 0)
  for span in fed {
    if span.head < 5 { crowd.remove_slow(span.fiber()) }
  }

  crowd.survey(10 * mm, fast.map(span => span.fiber(500 * mm)), -500 * mm)
  for head in 5..=25 {
    for tail in head..=25 {
      floating = Span { head, tail }
      pulling = fast.sum(span => cells_shared(span, floating))
      holding = fed.filter(span => span.head >= 5).sum(span => cells_shared(span, floating))
      expect crowd.fast_share(floating.fiber())
        == if pulling == 0 { 0.0 } else { F64(pulling) / F64(pulling + holding) }
    }
  }
}
