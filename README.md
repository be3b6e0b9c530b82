# Alpaca fibers through the rollers

`rollers` is a command for a small mill that spins alpaca. You describe your fleece and your machines,
and it follows the fibers through the rollers one by one. It charts the thick and thin places in the
yarn, recommends how to set the machines for a more even one, and plans orders.

## The words that it uses
A **rope** is a loose, untwisted strand of carded fibers. A machine thins it by pulling it from a slow
pair of rollers into a fast pair, and one trip through a machine is a **pass**. The **gap** is the
distance between the two pairs. The **ratio** is how many times faster the fast pair turns, so a ratio
of 4 makes the rope four times as long and a quarter as heavy. Several ropes can be fed side by side,
so that their thick and thin places even out. What leaves the last pass is the yarn.

A **setting** is a gap, a ratio and a number of ropes for each pass. Too wide a gap lets short fibers
travel in clumps, and too narrow a gap breaks the long ones. You say how much breakage you'll accept.

**Tex** is a yarn's weight, in grams to the kilometer. **CV** is how much that weight varies from one
centimeter to the next, so lower is more even. A **sample** is the length of rope that the program
follows, whose fibers are drawn at random from your measurements. A **seed** decides that draw.

## A first run
From the top of this project, build the program and describe a mill. This one has one kind of fleece,
and one machine with a gap of 160 mm.

```sh
stet build -o tmp/rollers
cat > tmp/mill.json << 'EOF'
{
  "max_breaks_percent": 2,
  "rope": { "grams_per_m": 0.4, "unevenness_percent": 10 },
  "lots": [
    { "name": "white", "share_percent": 100, "microns": 25, "lengths_mm": [30, 55, 70, 80, 90] }
  ],
  "passes": [
    {
      "gap_mm": 160, "ratio": 4, "ropes": 1,
      "machine": {
        "name": "frame", "capacity": 4, "min_gap_mm": 60, "max_gap_mm": 200, "max_ratio": 12
      }
    }
  ]
}
EOF
```

Then ask for a recommendation, which takes a few seconds. It begins like this:

```console
$ tmp/rollers recommend tmp/mill.json
Recommended setting (49 settings tried, with a breakage limit of 2%)

Pass       Gap mm  Ropes   Ratio
1 frame  160 → 89  1 → 3  4 → 12

                     Tex  CV %  Thick/100 m  Thin/100 m  Breaks %
Now                100.0  14.0         47.1        30.5      0.00
  on fresh fibers   99.9  14.2         49.6        43.2      0.00
Recommended        100.0  11.4         19.3        10.3      0.00
  on fresh fibers  100.0  10.9         15.4         5.1      0.00
```

So you should close the gap to 89 mm, and feed three ropes at a ratio of 12. The yarn still weighs
100 tex, and its CV falls from 14.0 to 11.4. The rows on fresh fibers are from a second sample, as a
check that the gain wasn't luck. The rest of the output is the report that `simulate` would give for
the new setting. Here is that report for the setting that you entered:

```console
$ tmp/rollers simulate tmp/mill.json
Pass     Ropes  Gap mm  Ratio    Tex  CV %  Random CV %  Breaks %
1 frame      1     160      4  100.0  14.0          7.8      0.00

Yarn: 78.6 m of 100.0 tex, about 156 fibers across.
In 100 m: 47.1 thick and 30.5 thin places (over 30% off the mean).
Breakage: 0.00%, which is within the limit of 2%.

Thickness along the yarn: █ the middle half of each stretch, ░ its extremes
 thick    ▲ ▲ ▲▲          ▲▲▲▲   ▲       ▲  ▲▲ ▲  ▲ ▲       ▲ ▲   ▲      ▲▲
  +50% ┤      ░           ░
  +40% ┤      ░░          ░ ░            ░  ░░      ░         ░   ░      ░░
  +30% ┤░·░·░░░░·░░·······░░░░···░···░···░··░░·░░·░░░░░░░░··░·░░··░··░░··░░░░·
  +20% ┤░░░ ░░██░░░   ░   ▄▄░░ ░ ░░░ ░  ░█ ░██ ░░░░░██░░░░  ░ █░░░▄░░░░ ░▄▄░░░
  +10% ┤░░▄░▄██▀██░░ ░▄░░░██▄█░▄░░░░ ▄░░▄█░░██░▄░▄█▄███▄█░░░▄░▀█▄▄█▄░▄░░██████
  mean ┤███░█▀░─▀██░░▄█▄▄█▀░██▄█▄██░░████░░█▀▀██████▀▀███▄█▄██░███▀█▄████░▀██▀
  -10% ┤░▀█▄█░░ ░░██░█████░░█▀█▀█▀▀█▄▀██▀░██░ ▀██░▀░░░░▀░████▀ ░░█░░█▀▀██░░░░░
  -20% ┤░░▀█░     █▀█▀░▀▀▀░ █░▀░█░░▀█░░░░ ░░  ░░░░  ░  ░ ▀▀▀▀░ ░░▀ ░░░░▀░  ░
  -30% ┤···░░·····░░▀░·░░░··░···░··░▀·░·░·░░···░·········░·░░░···░··░░·░░·····
  -40% ┤          ░░░░      ░       ░
  thin     ▼      ▼▼▼▼   ▼  ▼      ▼▼ ▼        ▼                 ▼   ▼
        0.00 m                                                         78.63 m

Close-up around 21.05 m, the worst place
 thick                                   ▲▲▲▲                 ▲
  +50% ┤                                  ▄█
  +40% ┤                                  ▀▀▄
  +30% ┤·································█····················█···············
  +20% ┤               █▄    ▄ ▄▄ ▄ █▀▄  █   █ ▄▄▄   ▄█▄  ▄  █ █ █▄          ▄
  +10% ┤    ▄█▀▄    ██▀ █   ▄██▀▀▄▀█  ▀██    ██  ▀▄▄▄▀ █  ██▄▀ ▀█ █▄    ▄▄▀█▄▀
  mean ┤────█───█─▄▄▀▀───█──█─▀──────────────▀▀────▀────█▀─▀▀──────█▄▄▄█▀█──▀─
  -10% ┤ ▄▄▀▀   █▄█      █▄▄                                        ▀▀▀
  -20% ┤▄▀       ▀
  -30% ┤█·····································································
  thin  ▼
        20.00 m                                                        22.10 m

                                               Still    Short  Start-up
Fibers      Entered  + Breaks  = Delivered  + inside  + waste   + waste
1 frame     191,410         0      188,492     1,292        0     1,626
Whole line  191,410         0      188,492     1,292        0     1,626
```

Random CV is what the same fibers would give if they lay purely by chance, which rollers can't be
expected to beat. The last table accounts for every fiber. Short waste is what was too short to stay in
the rope, and start-up waste is what came out before the machine had settled.

## Orders
A recommendation keeps your yarn's weight. To make another weight, give `order` the tex and the kilos.
It chooses the setting for the most even yarn that it can find, and prints it on a card with the fleece
to weigh out:

```console
$ tmp/rollers order tmp/mill.json --tex 80 --kg 50 --card
Order: 50 kg of 80 tex
1 frame: gap 88 mm, ropes 2, ratio 10
Weigh out 50.1 kg of carded fleece:
white: 50.1 kg
```

`--tex` can be 1 to 100,000, and `--kg` 0.01 to 100,000. Without `--card`, the card is followed by what
`simulate` prints for that setting. The ratios and the fleece both make up for short waste. Start-up
waste and fiber left inside are added to the fleece once. An order may move the thinning from one pass
to another, so it can be more even than a recommendation of the same weight.

An order is refused if it's out of the machines' reach, if the yarn would be under 40 fibers across,
which is too fine to spin, if no setting tried keeps to the breakage limit, or if two samples don't both
measure within 2% of the ordered weight. A setting that the sample is too short for is passed over, even
your present one.

## The other commands and options
- `rollers example` prints a larger mill, with two kinds of fleece and three passes, that you can edit
  into your own.
- `rollers profile FILE` prints the weight of each centimeter of the yarn, as CSV.
- `--at 12` puts the close-up of `simulate` at 12 m along the yarn.
- `--seed 2` draws other fibers than the file's seed does.
- `--save NEW` makes `recommend` or `order` also write the mill to NEW, with the chosen setting and the
  seed that was used. Simulating NEW prints the same report. If NEW exists, they exit with 2 before
  searching.

The exit code is 1 if no setting keeps to the breakage limit or an order can't be made, 2 if the input
can't be used, and 3 if the output was lost or a file couldn't be saved.

The time grows with the number of fibers and with the ratios. The larger example has 900,000 fibers, and
simulating it takes a second or two. On four cores, its recommendation takes a minute or so, and has a
CV of 10.3. An order of the same weight takes about two minutes, and has a CV of 9.3.

## What to watch for
- If there's short waste, a short sample puts too much fleece on the card. Raising `sample_m` helps.
- Only an order's final yarn is held to 40 fibers across. A recommendation, or a rope between two
  passes, can be finer, with no warning.
- A mistyped folder in `--save` is only noticed after the search, and the setting isn't printed then.

## The mill file
The mill file is JSON, like the larger example in [examples/mill.json](examples/mill.json), whose
measurements are made up. Each of its `lots` is one kind of fleece in the blend. Numbers may have two
decimal places, except for those marked whole.

| Where | Name | Meaning | Range | Default |
|-|-|-|-|-|
| top | `seed` | decides which fibers are drawn | whole | 1 |
| | `max_breaks_percent` | the breakage limit: breaks per 100 fibers, added up over the passes | 0–100 | |
| `rope` | `grams_per_m` | the weight of one carded rope | 0.01–1,000 | |
| | `unevenness_percent` | how much it swells and narrows, as a CV. Long fibers smooth out some of it | 0–40 | 5 |
| | `sample_m` | how much to follow. More is slower and steadier | whole, 1–10,000 | 20 |
| `lots` | `name`, `share_percent` | a fleece and its share by weight. Shares add up to 100 | 0–100 | |
| | `microns` | its fibers' width | 5–150 | |
| | `lengths_mm` | its measured fibers, each equally likely to be drawn | 1–600 | |
| | `stretch_percent` | how far an average fiber stretches before it breaks | 0–100 | 35 |
| `passes` | `gap_mm` | from the slow pair's grip to the fast pair's | whole, 20–1,000 | |
| | `ratio` | the fast pair's speed over the slow pair's | 1–200 | |
| | `ropes` | how many are fed side by side | whole, 1–64 | |
| a pass's `machine` | `name`, `capacity`, `min_gap_mm`, `max_gap_mm`, `max_ratio` | what it can be set to | as for a pass | |
| | `notch_mm` | how far apart the notches for its gap are | whole, 1–1,000 | 1 |
| | `hold_mm` | how far fast fibers slide past a floating one before it goes along | whole, 1–10,000 | 40 |

A machine's gap can only be set to its notches, which are at `min_gap_mm` and at each `notch_mm` above
that, without passing `max_gap_mm`. So 92 to 125 with a `notch_mm` of 10 has notches at 92, 102, 112 and
122. A pass's `gap_mm` has to be one of them, and `recommend` and `order` give no other gap.

To fit in memory, a sample may have up to 10 million fibers (1 GB to simulate, and about that for each
core to recommend or order), and a pass may deliver up to 100 km. The pieces of broken fibers come on top of
that: 10 million fibers of 600 mm, shredded in a 20 mm gap, took 6 GB. Both searches try each
machine's narrowest gap, so they can meet that too. The larger example's fibers take a few minutes to
simulate with the highest ratio, gap and hold together.

## The model
A fiber moves slowly until its head reaches the fast pair. One that is shorter than the gap floats
before then, and may be carried off early by its fast neighbors, which is how clumps form. One that is
longer is stretched between the pairs, and breaks if that goes too far. So a wide gap makes uneven
yarn, and a narrow one breaks fibers. Before each pass, the rope is divided into equal ropes that are
laid side by side. Twist, crimp, hooks, worn rollers and the reversal of a rope between passes are
left out.

The rollers are followed in steps, in which the fast pair turns at most 5 mm. In trials, steps a fifth
as long gave a CV that was higher by up to a thirtieth at the default `hold_mm`, and up to a tenth at 10.

**The model hasn't been compared with a real mill.** Before you rely on its figures, adjust `hold_mm`
until the CV matches a yarn that you have measured. Two values of `hold_mm` can match one measured CV,
since the CV rises with it at first and then falls. On one frame, holds of 1, 3, 10, 40 and 150 gave CVs
of 7.1, 8.4, 11.7, 8.8 and 6.7. Pins and aprons call for a higher value.

## What's proved, and what's only tested
The compiler proves the rules below for every run that finishes, whatever the mill. A rule that is only
tested has been tried on examples, and could still fail on another.
- **Every fiber is accounted for.** In each pass and over the whole line, the fibers that entered, plus
  one for each break, are as many as those delivered, still inside or waste. The whole line's breaks,
  fibers inside and each kind of waste are its passes' added up. Each pass is fed the very rope that the
  last one delivered. Which heading a pass counts an undelivered fiber under is only tested.
- **Breaks lose no length.** The two pieces of a broken fiber lie end to end where it did, and a pass
  loses no length and makes none. No fiber that the rollers overstretch is delivered whole, and a pass
  breaks nothing unless it's fed such a fiber. Where along a fiber it breaks is only tested.
- **Only whole ropes are combined.** A pass combines a whole number of ropes, from one up to its
  machine's capacity. Each fiber keeps its place in one of them, and is otherwise unchanged.
- **Your breakage limit is kept.** Before a setting is recommended or put on a card, it's checked
  against your breakage limit on two samples: the one that `simulate` follows, and a second. A pass's
  breakage is never rounded down. Other fibers, or a real mill, may break more.
- **A setting fits your machines.** Every gap, ratio and rope count that `recommend` or `order` chooses
  is within the limits of the machine that you entered, and every gap is one of its notches. An order's
  gaps and ropes are checked for that on every run.
- **A recommendation's ratios follow its ropes.** Each pass's ropes over its ratio stays within half a
  percent of yours. The weight of the yarn itself is only tested, and it does change if short waste
  does.
- **A recommendation's search only moves for a clear gain.** It leaves its best setting so far only for
  one whose CV is lower by over half a percent of that CV, and is lower on the second sample too. It's
  only tested that it starts from your own setting, where that keeps to the limit.
- **An order's yarn is the one that you ordered.** Before a setting is put on a card, its yarn is
  checked on both samples. It's within 2% of the ordered weight, and at least 40 fibers across.
  Measuring the yarn is only tested, and so is how near the ratios aim.
- **Today's yarn isn't refused for breakage.** That holds for an order if your present setting passes
  those checks and keeps to the limit, and no ratio could move a hundredth to come nearer. Working out
  whether one could is only tested.
- **An order's fleece is enough.** The lots on the card add up to enough for the order, at the first
  sample's losses. Weighing that sample's yarn and losses is only tested. So is that the card asks for
  no more than it should.

**Neither search is proved to find an even yarn,** or to find a setting whenever there is one. Each
works by changing its best setting so far, and can stop short. Each was tried on about 130 small random
mills, against the best of a few hundred random settings. Its CV was within 5% of the best on 6 mills in
7, and within 10% on 9 in 10. The worst was 1.4 times the best for a recommendation, and 1.3 for an
order. Both of those had a sample that was too short for some settings. Such settings can be passed over
without a word, so raising `sample_m` can help, and so can running `recommend` again on the mill that it
saved.

The proofs begin once the file has been read, and stop where a run is handed over to be printed.

The compiler also checks that no answer depends on a clock, or on any chance but the seed's. The only
call that writes a file is one that refuses a name that is taken. (On a few shared folders, that call
could still replace a file that another program makes at the same instant.)

The ranges in the file are checked as the program runs, and so are its arithmetic and indexes.

The rest is only tested:
- On small ropes, a pass moves the fibers exactly as a slow, plain version of it does. Both follow the
  same model, so that says nothing about a real mill.
- The second sample's fibers differ from the first's.
- The fibers that are still inside, which a pass's breakage leaves out, are counted correctly.
- A search is only refused for the reason given, and an order doesn't need your present setting to run.
- The yarn's tapered start is never measured, even where fibers break.
- The file is read correctly, and the blend, the fibers' strengths and the evenness figures are right.
- Each figure is printed under its own heading. The charts, the card, the CSV, the messages and the exit
  codes are as described here.
- A saved mill holds the chosen setting, and is saved whole or not at all.
- A seed repeats, even though the search runs on several cores.

## Finding your way in the code
main.stet has the options and the commands, saving.stet writes a mill for `--save`, and failures.stet
words every refusal. line.stet follows a sample through the passes, and rollers.stet through one of them.

Each search proposes settings, and a small proved module decides which may be given out. For a
recommendation, those are recommender.stet and advice.stet. For an order, planner.stet tries what
proposals.stet suggests, and order.stet decides. The two searches share gaps.stet and scoring.stet.

All of those are in src/, with each module's tests beside it. The tests of whole commands are in
src/commands/, and the scripts in test/ run the built program. To check a change, run
`stet prove --thorough` and then `stet test --thorough --scripts`.
