# Alpaca fibers through the rollers

`rollers` follows individual alpaca fibers through a mill's slow and fast rollers. It charts the thick
and thin places in the yarn, and recommends roller gaps and how many ropes to combine.

    stet build -o tmp/rollers
    tmp/rollers example > mill.json            # then enter your own fleece and machines
    tmp/rollers simulate mill.json             # each pass, two charts and the account of fibers
    tmp/rollers simulate mill.json --at 120    # the same, with the close-up at 120 m
    tmp/rollers recommend mill.json            # better gaps and ropes, and the yarn that they make
    tmp/rollers profile mill.json --seed 2     # the weight of each centimeter as CSV, with other fibers

The example has 900,000 fibers. Simulating it takes a second or two, and a recommendation about a
minute on four cores. The time grows with the number of fibers and with the ratios. The exit code is 1
if no setting keeps to the breakage limit, 2 if the input can't be used, and 3 if the output was lost.

A close-up from the example, in which a clump of short fibers makes a thick place:

     thick              ▲                    ▲▲▲▲▲
      +80% ┤                                  ▄█
      +70% ┤                                  █▀
      +60% ┤                                  █ █
      +50% ┤                                  ▀ ▀▄
      +40% ┤                                 █   █
      +30% ┤········▄···█▄···················█···▀················▄▄▄▄············
      +20% ┤ ██▄  ▄▄▀▄ █ █                  █▀    █             ▄█▀▀▀█
      +10% ┤▀  ▀ ▄▀  ▀█▀  ▀▄              ▄▀      ▀▄           █     █ ▄  █▀█
      mean ┤────▀▀─────────█▄───▄──────▄─▄▀────────▀██▄────────█──────▀▀█▀──▀▀▄▄▄█
      -10% ┤                 ▄  ▀█   ▄▄█▀▀            █▄▄▄▄  ▄█               ▀▀▀▀
      -20% ┤                 ▀▄▀  ▀██                    ▀█▄▄▀
      -30% ┤·······················▀▀·····················▀·······················
      thin
            122.62 m                                                      124.72 m

CV is how much the weight varies from one centimeter to the next, so lower is more even. Random CV is
what the same fibers would give if they lay purely by chance, which rollers can't be expected to beat.
Tex is grams to the kilometer.

## The mill file
It's JSON, like [examples/mill.json](examples/mill.json), whose measurements are made up. Numbers may
have two decimal places, except for those marked whole.

| Where | Name | Meaning | Range | Default |
|-|-|-|-|-|
| top | `seed` | decides which fibers are drawn | whole | 1 |
| | `max_breaks_percent` | the breakage limit: breaks per 100 fibers, added up over the passes | 0–100 | |
| `rope` | `grams_per_m` | the weight of one carded rope | 0.01–1,000 | |
| | `unevenness_percent` | how much it swells and narrows, as a CV. Long fibers smooth out some of it | 0–40 | 5 |
| | `sample_m` | how much to follow. More is slower and steadier | whole, 1–10,000 | 20 |
| `lots` | `name`, `share_percent` | a fleece and its share by weight. Shares add up to 100 | 0–100 | |
| | `microns` | its fibers' width | 5–150 | |
| | `lengths_mm` | its measured fibers, each equally likely to be drawn | 1–600 | |
| | `stretch_percent` | how far an average fiber stretches before it breaks | 0–100 | 35 |
| `passes` | `gap_mm` | from the slow pair's grip to the fast pair's | whole, 20–1,000 | |
| | `ratio` | the fast pair's speed over the slow pair's | 1–200 | |
| | `ropes` | how many are fed side by side | whole, 1–64 | |
| a pass's `machine` | `name`, `capacity`, `min_gap_mm`, `max_gap_mm`, `max_ratio` | what it can be set to | as for a pass | |
| | `hold_mm` | how far fast fibers slide past a floating one before it goes along | whole, 1–10,000 | 40 |

To fit in memory, a sample may have up to 10 million fibers (1 GB to simulate, and about that for each
core to recommend), and a pass may deliver up to 100 km. The pieces of broken fibers come on top of
that: 10 million fibers of 600 mm, shredded in a 20 mm gap, took 6 GB. A recommendation tries each
machine's narrowest gap, so it can meet that too. The example's fibers take a few minutes to simulate
with the highest ratio, gap and hold together.

## The model
A fiber moves slowly until its head reaches the fast pair. One that is shorter than the gap floats
before then, and may be carried off early by its fast neighbors, which is how clumps form. One that is
longer is stretched between the pairs, and breaks if that goes too far. So a wide gap makes uneven
yarn, and a narrow one breaks fibers. Before each pass, the rope is divided into equal ropes that are
laid side by side. Twist, crimp, hooks, worn rollers and the reversal of a rope between passes are
left out.

The rollers are followed in steps, in which the fast pair turns at most 5 mm. In trials, steps a fifth
as long gave a CV that was higher by up to a thirtieth at the default `hold_mm`, and up to a tenth at 10.

**The model hasn't been compared with a real mill.** Before you rely on its figures, adjust `hold_mm`
until the CV matches a yarn that you have measured. Pins and aprons call for a higher value.

## What's proved, and what's only tested
Proved for every run that finishes:
- **The account.** In each pass and over the whole line, the fibers that entered, plus one for each
  break, are as many as those delivered, still inside or waste. The whole line's breaks, fibers inside
  and each kind of waste are its passes' added up. Each pass is fed the very rope that the last one
  delivered. Which heading a pass counts an undelivered fiber under is only tested.
- **Breaks.** The two pieces of a broken fiber lie end to end where it did, and a pass loses no length
  and makes none. No fiber that the rollers overstretch is delivered whole, and a pass breaks nothing
  unless it's fed such a fiber. Where along a fiber it breaks is only tested.
- **Ropes.** A pass combines a whole number of ropes, from one up to its machine's capacity. Each fiber
  keeps its place in one of them, and is otherwise unchanged.
- **The limit.** A setting is only recommended after it has kept to your breakage limit on the sample
  that `simulate` follows, and on a second one. A pass's breakage is never rounded down. It leaves out
  the fibers that are still inside, and counting those is only tested. So is that the second sample's
  fibers differ from the first's. Other fibers, or a real mill, may break more.
- **Your machines.** A recommended gap, ratio and rope count are within your machine's limits, and each
  pass's ropes over its ratio, which sets the weight, stays within half a percent of yours. The
  weight of the yarn itself is only tested.
- **The search.** When it compares a setting with its best so far, it switches only if the yarn's CV is
  lower by over a two-hundredth, and is lower on the second sample too. It's only tested that it
  starts from your own setting, if that keeps to the limit on both samples, and that it finds a good
  one, or any at all. It tries a hundred or two, and may miss the very best.

The proofs begin once the file has been read, and stop where a run is handed over to be printed.

Checked by the compiler: no command reads a clock, or uses any chance but the seed's.

Checked at run time: the ranges in the file, and arithmetic and indexes.

Also only tested:
- How fibers move. On small ropes, a pass gives exactly what a slow, plain version of it does. Both
  follow the same model, so that says nothing about a real mill.
- Reading the file, the blend, the fibers' strengths and the evenness figures.
- That each figure is printed under its own heading, the charts, the CSV, the messages and the exit
  codes.
- That a seed repeats, even though the search runs on several cores.
