# Notes

## Open questions
- **May a recommendation change a speed ratio?** SPEC.md recommends only gaps and ropes. But more
  ropes at the same ratio just make a heavier yarn, which always looks more even. So when a pass gets
  more or fewer ropes, its ratio is scaled with them and the yarn keeps its weight.
- **What does the breakage limit measure?** SPEC.md doesn't say. Here it is breaks for every 100
  fibers that go through a pass, added up over the passes.
- **Should a recommendation leave a margin below the limit?** Here it may be right on the limit on both
  samples, so other fibers can go over. One that kept to 2.53% broke up to 2.68% with other seeds.
- **Is `unevenness_percent` a CV that the operator measures on the rope?** Here it's how much the
  fibers' heads crowd together, and long fibers smooth that out. An entry of 20 makes a rope that
  measures about 19.5 with 100 mm fibers, and 17 with 300 mm. It could be scaled up to match.
- **Which weight should be kept if the present setting shreds the fleece?** Here it's ropes over ratio,
  so the fiber that is no longer lost makes the yarn heavier: 200 tex for 160, coming from a 25 mm gap.
  The comparison shows both. The ratio could be raised to keep the 160.
- **Are ten million fibers enough?** A rope of 25 g/m, through five passes of 8 ropes and 250 mm, is
  refused as too short at 22 m and as too many fibers at 23 m. A higher limit takes more memory.
- **Should extreme input be refused?** Here it's run, however much it costs. README.md has the figures.

## Rules that must always hold
1. Every fiber that enters is counted as delivered, still inside or waste.
2. Each break adds exactly one piece, and the two pieces are as long together as the fiber was.
3. A setting that exceeds the breakage limit is never recommended.
4. Only whole ropes are combined, at least one and never more than the machine takes.
5. A recommended setting is one that my machines can be set to, and it keeps my yarn's weight,
   apart from any change in short waste.
6. The same file and seed always give the same answer.

## Other rules that a user would notice
- A piece shorter than 12 mm drops out as short waste.
- What a pass delivers while its first two gaps of rope are fed is start-up waste. The machine stops
  when the last of the rope has been fed, and whatever hasn't passed the fast pair is still inside.
  Both are a fixed length, so their share shrinks as the sample grows.
- Each rope that is fed to a pass has to be four times as long as the gap and as its longest fiber.
  Otherwise the sample is refused, and so is a recommendation that would have to skip such a setting.
- Fibers vary in strength, from half of their lot's `stretch_percent` to one and a half times it.
- A pass's breakage leaves out the fibers that are still inside, and is rounded up to 0.01%. A setting
  that is exactly on the limit is within it.
- `simulate` shows a setting that is over the limit, says so, and exits with 0.
- A thick or thin place is a run of centimeters that are more than 30% off the mean weight. The
  tapered start of the yarn isn't measured, and positions count from the end of the taper.
- The search aims at the lowest CV in the final yarn. It gives up a setting that is within the limit on
  both samples only for one whose CV is lower by over a two-hundredth, and is lower on the second too.
- A present setting that is over the limit on either sample is given up, even for a less even one, and
  the recommendation says so. If no setting will do, the gentlest one's breakage on both is given.
- An unknown name in the mill file is refused. A file named `-` is standard input.
