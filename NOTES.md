# Notes

## Open questions
None.

## Rules that must always hold
1. Every fiber that enters is counted as delivered, still inside or waste.
2. Each break adds exactly one piece, and the two pieces are as long together as the fiber was.
3. A setting that exceeds the breakage limit is never recommended.
4. Only whole ropes are combined, at least one and never more than the machine takes.
5. A recommended setting is one that my machines can be set to, and it keeps my yarn's weight,
   apart from any change in short waste.
6. The same file and seed always give the same answer.
7. An order's setting fits my machines, and on both samples keeps to my breakage limit, is within 2%
   of the ordered weight and is at least 40 fibers across.
8. The fleece on the card is never too little for the order, at the sample's losses.
9. Saving never overwrites a file.
10. Every gap that I'm given is one of its machine's notches.
11. An order doesn't need my present setting to run.
12. An order isn't refused for breakage if my present setting keeps to the limit on both samples, is
    within 2% of the order and 40 fibers across, and has no ratio that could move a hundredth to come
    nearer.
13. The yarn's tapered start is never measured, even where fibers break.

## Other rules that a user would notice
- A recommendation scales a pass's ratio with its ropes. It keeps ropes over ratio even where short
  waste changes, so whoever needs an exact weight orders it.
- The breakage limit has no margin, so fibers other than the two samples' can go over it.
- `unevenness_percent` is how much the fibers' heads crowd together, and isn't rescaled to the CV that
  the rope then measures.
- Input that is within the ranges is run, however much it costs.
- A piece shorter than 12 mm drops out as short waste.
- What a pass delivers while its first two gaps of rope are fed is start-up waste. If it breaks a fiber
  that is over 12 mm longer than the gap, the start-up is longer by the rest of the longest such fiber.
  The machine stops when the last of the rope has been fed, and whatever hasn't passed the fast pair is
  still inside. Both are a fixed length, so their share shrinks as the sample grows.
- Each rope that is fed to a pass has to be four times as long as the gap and as its longest fiber.
  Otherwise the sample is refused. Its length is taken as if the earlier passes broke no fibers.
- A recommendation is refused if the sample is too short for the present ropes at some gap, or for a
  rope count of the first pass even at its narrowest gap. It passes over any other setting that the
  sample is too short for.
- An order passes over a setting that the sample can't be followed through. If it finds no other, and
  that goes for its gentlest setting too, the sample is refused and not the order.
- Fibers vary in strength, from half of their lot's `stretch_percent` to one and a half times it.
- A pass's breakage leaves out the fibers that are still inside, and is rounded up to 0.01%. A setting
  that is exactly on the limit is within it.
- `simulate` shows a setting that is over the limit, says so, and exits with 0.
- A thick or thin place is a run of centimeters that are more than 30% off the mean weight.
  Positions count from the end of the yarn's tapered start.
- Each search aims at the lowest CV in the final yarn. It gives up a setting that is within the limit on
  both samples only for one whose CV is lower by over a two-hundredth, and is lower on the second too.
- A present setting that is over the limit on either sample is given up, even for a less even one, and
  the recommendation says so. If no setting will do, the gentlest one's breakage on both is given.
- An entered gap that is between two notches, or past the last one, is refused and never rounded. One
  that is outside its machine's range is refused for that. Both messages count passes from `passes[0]`.
- Notches only limit which gaps can be set. They don't change what a gap does to the fibers.
- An unknown name in the mill file is refused. A file named `-` is standard input.
- An order aims at its weight by arithmetic: the carded rope, times the ropes, over the ratios, less
  each pass's short waste in the first sample. With no short waste, no ratio can be moved by a hundredth
  to come nearer.
- The machines' reach is taken to the nearest 0.01 tex, after short waste. The heaviest yarn has every
  rope at a ratio of 1. The lightest has one rope at the highest ratios and the widest notches, so
  shredding the fleece on purpose doesn't count. A weight between them is out of reach too if no whole
  numbers of ropes give it.
- An order just beyond the machines' reach is refused, even if their lightest or heaviest yarn is within
  2% of it. The message gives both, so that the nearer can be ordered.
- An order's fleece is its kilos, times the first sample's yarn and short waste over its yarn, plus that
  sample's start-up waste and fiber left inside, all by weight. Each lot is rounded up to 0.1 kg.
- An order is too fine if its weight comes to under 40 of the fleece's fibers, leaving out the short
  waste, or if every setting that kept to the limit measured under 40 across.
- A saved mill has the names and numbers that were entered, laid out afresh, and no defaults are filled
  in but the seed. It's saved before anything is printed, and stays if the output is then lost.
