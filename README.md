# Alpaca fibers through the rollers

`rollers` follows individual alpaca fibers through a mill's slow and fast rollers. It charts the thick
and thin places in the yarn, recommends roller gaps and how many ropes to combine, and plans orders.

    stet build -o tmp/rollers
    tmp/rollers example > mill.json            # then enter your own fleece and machines
    tmp/rollers simulate mill.json             # each pass, two charts and the account of fibers
    tmp/rollers simulate mill.json --at 120    # the same, with the close-up at 120 m
    tmp/rollers recommend mill.json            # better gaps and ropes, and the yarn that they make
    tmp/rollers profile mill.json --seed 2     # the weight of each centimeter as CSV, with other fibers
    tmp/rollers order mill.json --tex 104 --kg 50   # the setting and the fleece for an order

The example has 900,000 fibers. Simulating it takes a second or two. On four cores, a recommendation
takes a minute or so, and an order about two. The time grows with the number of fibers and with the
ratios. The exit code is 1 if no setting keeps to the breakage limit or an order can't be made, 2 if
the input can't be used, and 3 if the output was lost or a file couldn't be saved.

A close-up from the example, in which a clump of short fibers makes a thick place:

     thick              ▲                    ▲▲▲▲▲
      +80% ┤                                  ▄█
      +70% ┤                                  █▀
      +60% ┤                                  █ █
      +50% ┤                                  ▀ ▀▄
      +40% ┤                                 █   █
      +30% ┤········▄···█▄···················█···▀················▄▄▄▄············
      +20% ┤ ██▄  ▄▄▀▄ █ █                  █▀    █             ▄█▀▀▀█
      +10% ┤▀  ▀ ▄▀  ▀█▀  ▀▄              ▄▀      ▀▄           █     █ ▄  █▀█
      mean ┤────▀▀─────────█▄───▄──────▄─▄▀────────▀██▄────────█──────▀▀█▀──▀▀▄▄▄█
      -10% ┤                 ▄  ▀█   ▄▄█▀▀            █▄▄▄▄  ▄█               ▀▀▀▀
      -20% ┤                 ▀▄▀  ▀██                    ▀█▄▄▀
      -30% ┤·······················▀▀·····················▀·······················
      thin
            122.62 m                                                      124.72 m

CV is how much the weight varies from one centimeter to the next, so lower is more even. Random CV is
what the same fibers would give if they lay purely by chance, which rollers can't be expected to beat.
Tex is grams to the kilometer.

## Orders
`rollers order FILE --tex T --kg K` chooses every pass's gap, ropes and ratio for the most even yarn of
T tex, and says how much fleece makes K kg of it. T is 1 to 100,000 and K is 0.01 to 100,000. It prints
a card, and then what `simulate` prints for that setting. `--card` prints the card alone:

    Order: 50 kg of 100 tex
    1 frame: gap 100 mm, ropes 1, ratio 10
    Weigh out 50.1 kg of carded fleece:
    white: 50.1 kg

The ratios and the fleece both make up for short waste. Start-up waste and fiber left inside are added
to the fleece once. An order may move the drawing from one pass to another, so it can be more even than
a recommendation of the same weight: a CV of 9.3 against 10.3 for the example.

An order is refused if it's out of the machines' reach, if it would be under 40 fibers across, if no
setting tried keeps to the breakage limit, or if two samples don't both measure within 2% of T. A setting that
the sample is too short for is passed over, even your present one.

With `--save NEW`, `order` and `recommend` also write the mill with the chosen setting and the seed that
was used. Simulating NEW prints the same report. If NEW exists, they exit with 2 before searching.

## The mill file
It's JSON, like [examples/mill.json](examples/mill.json), whose measurements are made up. Numbers may
have two decimal places, except for those marked whole.

| Where | Name | Meaning | Range | Default |
|-|-|-|-|-|
| top | `seed` | decides which fibers are drawn | whole | 1 |
| | `max_breaks_percent` | the breakage limit: breaks per 100 fibers, added up over the passes | 0–100 | |
| `rope` | `grams_per_m` | the weight of one carded rope | 0.01–1,000 | |
| | `unevenness_percent` | how much it swells and narrows, as a CV. Long fibers smooth out some of it | 0–40 | 5 |
| | `sample_m` | how much to follow. More is slower and steadier | whole, 1–10,000 | 20 |
| `lots` | `name`, `share_percent` | a fleece and its share by weight. Shares add up to 100 | 0–100 | |
| | `microns` | its fibers' width | 5–150 | |
| | `lengths_mm` | its measured fibers, each equally likely to be drawn | 1–600 | |
| | `stretch_percent` | how far an average fiber stretches before it breaks | 0–100 | 35 |
| `passes` | `gap_mm` | from the slow pair's grip to the fast pair's | whole, 20–1,000 | |
| | `ratio` | the fast pair's speed over the slow pair's | 1–200 | |
| | `ropes` | how many are fed side by side | whole, 1–64 | |
| a pass's `machine` | `name`, `capacity`, `min_gap_mm`, `max_gap_mm`, `max_ratio` | what it can be set to | as for a pass | |
| | `notch_mm` | how far apart the notches for its gap are | whole, 1–1,000 | 1 |
| | `hold_mm` | how far fast fibers slide past a floating one before it goes along | whole, 1–10,000 | 40 |

A machine's notches are at `min_gap_mm`, and at each `notch_mm` above that, without passing `max_gap_mm`.
So 92 to 125 with a `notch_mm` of 10 has notches at 92, 102, 112 and 122. A pass's `gap_mm` has to be one
of them, and `recommend` and `order` give no other gap.

To fit in memory, a sample may have up to 10 million fibers (1 GB to simulate, and about that for each
core to recommend or order), and a pass may deliver up to 100 km. The pieces of broken fibers come on top of
that: 10 million fibers of 600 mm, shredded in a 20 mm gap, took 6 GB. Both searches try each
machine's narrowest gap, so they can meet that too. The example's fibers take a few minutes to simulate
with the highest ratio, gap and hold together.

## The model
A fiber moves slowly until its head reaches the fast pair. One that is shorter than the gap floats
before then, and may be carried off early by its fast neighbors, which is how clumps form. One that is
longer is stretched between the pairs, and breaks if that goes too far. So a wide gap makes uneven
yarn, and a narrow one breaks fibers. Before each pass, the rope is divided into equal ropes that are
laid side by side. Twist, crimp, hooks, worn rollers and the reversal of a rope between passes are
left out.

The rollers are followed in steps, in which the fast pair turns at most 5 mm. In trials, steps a fifth
as long gave a CV that was higher by up to a thirtieth at the default `hold_mm`, and up to a tenth at 10.

**The model hasn't been compared with a real mill.** Before you rely on its figures, adjust `hold_mm`
until the CV matches a yarn that you have measured. Pins and aprons call for a higher value.

## What's proved, and what's only tested
Proved for every run that finishes:
- **The account.** In each pass and over the whole line, the fibers that entered, plus one for each
  break, are as many as those delivered, still inside or waste. The whole line's breaks, fibers inside
  and each kind of waste are its passes' added up. Each pass is fed the very rope that the last one
  delivered. Which heading a pass counts an undelivered fiber under is only tested.
- **Breaks.** The two pieces of a broken fiber lie end to end where it did, and a pass loses no length
  and makes none. No fiber that the rollers overstretch is delivered whole, and a pass breaks nothing
  unless it's fed such a fiber. Where along a fiber it breaks is only tested.
- **Ropes.** A pass combines a whole number of ropes, from one up to its machine's capacity. Each fiber
  keeps its place in one of them, and is otherwise unchanged.
- **The limit.** Before a setting is recommended or put on a card, it's checked against your breakage
  limit on two samples: the one that `simulate` follows, and a second. A pass's breakage is never
  rounded down. Other fibers, or a real mill, may break more.
- **Your machines.** Every gap, ratio and rope count that `recommend` or `order` chooses is within the
  limits of the machine that you entered, and every gap is one of its notches. An order's gaps and ropes
  are checked for that on every run.
- **A recommendation's weight.** Each pass's ropes over its ratio stays within half a percent of yours.
  The weight of the yarn itself is only tested, and it does change if short waste does.
- **A recommendation's search.** It leaves its best setting so far only for one whose CV is lower by
  over half a percent of that CV, and is lower on the second sample too. It's only tested that it starts
  from your own setting, where that keeps to the limit.
- **An order's yarn.** Before a setting is put on a card, its yarn is checked on both samples. It's
  within 2% of the ordered weight, and at least 40 fibers across. Measuring the yarn is only tested, and
  so is how near the ratios aim.
- **An order for today's yarn.** It isn't refused for breakage if your present setting passes those
  checks and keeps to the limit, and no ratio could move a hundredth to come nearer. Working out whether
  one could is only tested.
- **An order's fleece.** The lots on the card add up to enough for the order, at the first sample's
  losses. Weighing that sample's yarn and losses is only tested. So is that the card asks for no more
  than it should.

**Neither search is proved to find an even yarn,** or to find a setting whenever there is one. Each
changes one or two things at a time, and can stop short. Each was tried on about 130 small random mills,
against the best of a few hundred random settings. Its CV was within 5% of the best on 6 mills in 7, and
within 10% on 9 in 10. The worst was 1.4 times the best for a recommendation, and 1.3 for an order. Both
of those had a sample that was too short for some settings. Such settings can be passed over without a
word, so raising `sample_m` can help, and so can running `recommend` again on the mill that it saved.

The proofs begin once the file has been read, and stop where a run is handed over to be printed.

Checked by the compiler: no answer depends on a clock, or on any chance but the seed's. The only call
that writes a file is one that refuses a name that is taken. (On a few shared folders, that call could
still replace a file that another program makes at the same instant.)

Checked at run time: the ranges in the file, and arithmetic and indexes.

Also only tested:
- How fibers move. On small ropes, a pass gives exactly what a slow, plain version of it does. Both
  follow the same model, so that says nothing about a real mill.
- That the second sample's fibers differ from the first's.
- The count of fibers that are still inside, which a pass's breakage leaves out.
- That a search is only refused for the reason given, and that an order doesn't need your present
  setting to run.
- That the yarn's tapered start is never measured, even where fibers break.
- Reading the file, the blend, the fibers' strengths and the evenness figures.
- That each figure is printed under its own heading, the charts, the card, the CSV, the messages and the
  exit codes.
- What a saved mill holds, and that it's saved whole or not at all.
- That a seed repeats, even though the search runs on several cores.
