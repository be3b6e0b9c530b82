# Notes

## Open questions
- **May a recommendation change a speed ratio?** SPEC.md recommends only gaps and ropes. But more
  ropes at the same ratio just make a heavier yarn, which always looks more even. So when a pass gets
  more or fewer ropes, its ratio is scaled with them and the yarn keeps its weight.
- **What does the breakage limit measure?** SPEC.md doesn't say. Here it is breaks for every 100
  fibers that go through a pass, added up over the passes.

## Rules that must always hold
1. Every fiber that enters is counted as delivered, still inside or waste.
2. Each break adds exactly one piece, and the two pieces are as long together as the fiber was.
3. A setting that exceeds the breakage limit is never recommended.
4. Only whole ropes are combined, at least one and never more than the machine takes.
5. A recommended setting is one that my machines can be set to, and it keeps my yarn's weight.
6. The same file and seed always give the same answer.
