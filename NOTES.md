# Notes

## Open questions
None.

## Rules that must always hold
1. Every fiber that enters is counted as delivered, still inside or waste.
2. Each break adds exactly one piece, and the two pieces are as long together as the fiber was.
3. Only whole ropes are combined, at least one and never more than the machine takes.
4. Every setting that I'm given, as a recommendation or for an order, keeps to my breakage limit on
   both samples and fits my machines, with every gap on a notch.
5. A recommendation keeps my yarn's weight, apart from any change in short waste.
6. An order's yarn is within 2% of the ordered weight and at least 40 fibers across, on both samples.
7. The fleece on the card is never too little for the order, at the sample's losses.
8. An order doesn't need my present setting to run.
9. An order isn't refused for breakage if my present setting meets rules 4 and 6, and has no ratio that
   could move a hundredth to come nearer.
10. The yarn's tapered start is never measured, even where fibers break.
11. The same file and seed always give the same answer.
12. Saving never overwrites a file.

## Other rules that a user would notice
The mill file:
- An unknown name is refused. A file named `-` is standard input.
- A gap that isn't a notch is refused and never rounded. One that is outside its machine's range is
  refused for that. Both messages count passes from `passes[0]`.
- `unevenness_percent` is how much the fibers' heads crowd together, and isn't rescaled to the CV that
  the rope then measures.
- Input that is within the ranges is run, however much it costs.
- A saved mill has the names and numbers that were entered, laid out afresh, and no defaults are filled
  in but the seed. It's saved before anything is printed, and stays if the output is then lost.

A pass:
- Fibers vary in strength, from half of their lot's `stretch_percent` to one and a half times it.
- A fiber or a piece that is shorter than 12 mm drops out as short waste.
- What a pass delivers while its first two gaps of rope are fed is start-up waste. If it breaks a fiber
  that is over 12 mm longer than the gap, the start-up is longer by the rest of the longest such fiber.
  The machine stops when the last of the rope has been fed, and whatever hasn't passed the fast pair is
  still inside.
- A pass's breakage leaves out the fibers that are still inside, and is rounded up to 0.01%. A setting
  that is exactly on the limit is within it.
- `simulate` shows a setting that is over the limit, says so, and exits with 0.
- A thick or thin place is a run of centimeters that are more than 30% off the mean weight.
  Positions count from the end of the yarn's tapered start.

The searches:
- A sample is too short for a setting if a rope that is fed to some pass, taken as if the earlier passes
  broke no fibers, is under four times the gap or its longest fiber. Both searches pass over such a
  setting, but the sample is refused:
  - by `simulate`, `profile` and `recommend`, if it's too short for the present setting
  - by `recommend`, if it's too short for the present ropes at some gap, or for a rope count of the first
    pass even at its narrowest gap
  - by `order`, if it finds no setting, and can't follow the sample through its gentlest one.
- Each search aims at the lowest CV in the final yarn. It gives up a setting that is within the limit on
  both samples only for one whose CV is lower by over a two-hundredth, and is lower on the second too.
- A present setting that is over the limit on either sample is given up, even for a less even one, and
  the recommendation says so. If no setting will do, the gentlest one's breakage on both is given.

An order:
- It aims at its weight by arithmetic: the carded rope, times the ropes, over the ratios, less each
  pass's short waste in the first sample. With no short waste, no ratio can be moved by a hundredth to
  come nearer.
- The machines' reach is taken to the nearest 0.01 tex, after short waste. The heaviest yarn has every
  rope at a ratio of 1. The lightest has one rope at the highest ratios and the widest notches, so
  shredding the fleece on purpose doesn't count. An order beyond them is refused, even by under 2%, and
  so is one between them that no whole numbers of ropes give. The message gives both.
- It's too fine if its weight comes to under 40 of the fleece's fibers, leaving out the short waste, or
  if every setting that kept to the limit measured under 40 across.
- Its fleece is its kilos, times the first sample's yarn and short waste over its yarn, plus that
  sample's start-up waste and fiber left inside, all by weight. Each lot is rounded up to 0.1 kg.
