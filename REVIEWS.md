# Reviews
Bugs 1 to 5 have since been fixed, and the owner has settled the gaps as the program stands.

## 2027-01-09, of f419ea9
I found three bugs. None loses data, panics, or gives a setting that is over the limit or off a notch.

Tried, on the built program:
- About 900 random mills through `simulate`, `recommend` and `order`, and about 900 one-pass mills
  against a grid of their settings. On those, 8 recommendations were over 10% less even than the best.
- The example ordered at 25 to 20,000 tex, and simulated with ten million fibers. Eight passes, a million
  measured lengths, shares of 0 and 0.01, and fibers on both sides of 12 mm.
- The edges of notches, reach, `--at`, `--tex`, `--kg` and `--seed`, and ordering the weights that a
  refusal gives.
- Odd JSON (a byte order mark, escaped and repeated names, Latin-1, cut short, given twice), through
  `--save` and back.
- Saving through links, under odd names, three at once, to a name taken during the search, with the mill
  replaced during it, and killed during it.

### Bug 1: `recommend` keeps a 300 mm gap for 70 mm fibers
    {"max_breaks_percent": 2, "rope": {"grams_per_m": 1, "unevenness_percent": 10},
     "lots": [{"name": "white", "share_percent": 100, "microns": 25, "lengths_mm": [50, 60, 70]}],
     "passes": [{"gap_mm": 300, "ratio": 1.25, "ropes": 1, "machine":
       {"name": "frame", "capacity": 8, "min_gap_mm": 60, "max_gap_mm": 300, "max_ratio": 12}}]}

- **Right:** a gap of about 70 mm, since SPEC.md asks for the spacing that suits the fleece. 70 mm, 8 ropes
  and a ratio of 10 give a CV of 4.2, and 4.4 on fresh fibers, with no breaks.
- **Seen:** `keep 300`, the machine's widest gap, with 7 ropes. The CV is 5.9, and 6.2 on fresh fibers,
  which is 40% higher. It also keeps 300 with seeds 3 to 6, and with a `sample_m` of 100.
- The program finds 70 mm itself with `"notch_mm": 10`, with `order --tex 800`, or when `recommend` is
  run again on the mill that it saved.
- A cure would change the answer for a mill without notches, which rule 11 in NOTES.md forbids. The owner
  has to allow that.

### Bug 2: `order` leaves ropes unused, and gives a far less even yarn
`order FILE --tex 150 --kg 1`, with:

    {"max_breaks_percent": 2, "rope": {"grams_per_m": 0.3, "unevenness_percent": 15, "sample_m": 60},
     "lots": [{"name": "white", "share_percent": 100, "microns": 26, "lengths_mm": [80, 110, 140, 168]}],
     "passes": [
      {"gap_mm": 90, "ratio": 1.5, "ropes": 4, "machine":
       {"name": "frame", "capacity": 4, "min_gap_mm": 90, "max_gap_mm": 90, "max_ratio": 2}},
      {"gap_mm": 285, "ratio": 4.67, "ropes": 1, "machine": {"name": "spinner", "capacity": 2,
       "min_gap_mm": 155, "max_gap_mm": 355, "notch_mm": 10, "max_ratio": 12, "hold_mm": 150}}]}

- **Right:** a CV of about 9.2, since an order is for the most even yarn, whatever the present setting.
  The frame at 3 ropes and a ratio of 1, and the spinner at 175 mm, 2 ropes and 12, give that with no
  breaks. If that is entered as the present setting, `order` approves it.
- **Seen:** the frame at 1 rope and a ratio of 1, so that it does nothing, and the spinner at 175 mm,
  2 ropes and 4. The CV is 12.8, which is 39% higher, and 100 m has 33 thick and thin places against 1.
  With seeds 2 to 5 it's 19% to 41% higher. Without `notch_mm` it's 12.8 too.

### Bug 3: where long fibers break, the yarn's tapered start is reported as its worst place
`simulate` or `profile`, with:

    {"max_breaks_percent": 2, "rope": {"grams_per_m": 3, "unevenness_percent": 0, "sample_m": 10},
     "lots": [{"name": "suri", "share_percent": 100, "microns": 25, "lengths_mm": [200, 250, 300]}],
     "passes": [{"gap_mm": 100, "ratio": 10, "ropes": 1, "machine":
       {"name": "frame", "capacity": 1, "min_gap_mm": 100, "max_gap_mm": 300, "max_ratio": 12}}]}

- **Right:** no thin place at the start. NOTES.md says that the tapered start isn't measured, and that
  positions count from its end. From 2 m on, this yarn has a CV of 4.7 and no thin place.
- **Seen:** the profile climbs from 178 tex at 0.00 m, through 247 at 0.50 m, to the mean of 296 at about
  1.4 m. The report gives a CV of 5.4, 2.0 thin places in 100 m, and "Close-up around 0.05 m, the worst
  place". With each of 20 seeds, the worst place is in the first 0.25 m.
- I only saw it with fibers over twice as long as the gap, where the report also says OVER the limit.

### Gaps, for the owner to decide
- **A refusal doesn't always give a weight that can be ordered,** though the notches ticket counts on
  that. A 1 g/m rope, on a frame that takes 4 ropes at a ratio of up to 1.5, is refused at 1,010 tex. The
  message gives 666.67 and 4000 tex, and not 1,000. And the lightest yarn that it gives may then be
  refused as too fine.
- **A recommendation can change the yarn's weight** if the present setting shreds fibers, by 17% in the
  worst that I saw. Its table shows both weights, but no words point that out.
- **A recommendation can be too fine to spin.** The example at 0.6 g/m gets one for 24.9 tex, with no
  warning. `order` refuses 25 tex of that fleece, as under 40 fibers across.
- **Names are printed as entered.** A line break in a lot's name puts an extra line on the card.

## 2027-01-09, a second look, of a08a556
I found two more bugs, both small. In each, `order` refuses an order that it could fill. Neither gives a
wrong card or loses data. The three bugs above are still open.

Tried, on the built program, where the first review hadn't looked:
- 336 random mills of two or three passes through `order` and `recommend`. Where a refusal for breakage
  was anywhere near the limit, I tried random settings against it. That showed one of the 244 to be wrong.
- 234 orders repeated on their own chosen setting, and 327 orders for the weight that a mill makes now.
- Rule 11: on 80 mills without notches, both searches and `simulate` answer as 3a028bb does, to the byte.
- The printed weight, CV, thick and thin places and worst place, against the CSV, on 333 mills.
- Breakage, weight and fleece on short samples against long ones, and CV against the gap and `hold_mm`.
- Decimal commas, exponents and quoted numbers. UTF-16, a folder and a closed input. One core against
  four. Saving when the file can't grow, and when the output is lost.
- The order that the first review cut off, the example at 100,000 tex with 80 m. It's filled in 162 s.

### Bug 4: `order` refuses for breakage a yarn that the present setting makes within the limit
`order FILE --tex 264 --kg 10`, with:

    {"max_breaks_percent": 2, "rope": {"grams_per_m": 0.5},
     "lots": [{"name": "white", "share_percent": 100, "microns": 30, "stretch_percent": 45,
       "lengths_mm": [78, 94, 95]}],
     "passes": [
      {"gap_mm": 80, "ratio": 1.5, "ropes": 1, "machine":
       {"name": "frame", "capacity": 1, "min_gap_mm": 80, "max_gap_mm": 80, "max_ratio": 1.5}},
      {"gap_mm": 50, "ratio": 1.26, "ropes": 1, "machine":
       {"name": "spinner", "capacity": 1, "min_gap_mm": 50, "max_gap_mm": 50, "max_ratio": 3}}]}

- **Right:** a card with the present setting. `recommend` shows that it makes 264.6 and 264.4 tex on the two
  samples, and breaks 0.96% and 0.98%. Moving either ratio by a hundredth comes no nearer to 264.
- **Seen:** exit 1, and "no setting tried kept to the breakage limit of 2.00% on both samples. The least
  was 2.35% on one and 2.41% on the other". Seeds 2 to 8 are refused too. At 264.3 tex, the card has the
  present setting.
- The README allows that a search may miss a setting. I count this since it's the one that was entered.
  It's rare: I only saw it where a hundredth of a ratio decides whether the limit is kept.

### Bug 5: `order` is refused because the present setting doesn't run
`order FILE --tex 1000 --kg 10`, with:

    {"max_breaks_percent": 2, "rope": {"grams_per_m": 1, "sample_m": 9},
     "lots": [{"name": "white", "share_percent": 100, "microns": 25, "lengths_mm": [30, 50, 70, 90]}],
     "passes": [{"gap_mm": 290, "ratio": 8, "ropes": 8, "machine":
       {"name": "frame", "capacity": 8, "min_gap_mm": 80, "max_gap_mm": 300, "max_ratio": 12}}]}

- **Right:** a card, since NOTES.md says that "an order doesn't need the present setting to run". With
  `"ropes": 1` entered, and the same machine and sample, the card is 90 mm, 6 ropes and a ratio of 6.
- **Seen:** exit 2, and "a setting couldn't be tried: pass 1 gets 9.0 m of rope and needs 9.3 m, so raise
  sample_m". That is the present setting's need, as `simulate` shows. The default sample of 20 m is
  refused likewise, with 16 ropes at 320 mm. Raising `sample_m` gets round it.

### More gaps, for the owner to decide
- **A short sample puts too much fleece on the card.** Short fibers that drop out during the start-up are
  scaled up with the order, as NOTES.md's formula has it. With a fifth of the fleece under 12 mm, 1,000 kg
  of yarn takes 1,250 kg. With 8 ropes at 200 mm, the card asks for 1,252.2 kg at a `sample_m` of 200, for
  1,274.2 kg at the default, and for 1,309.7 kg at 10.
- **An order can draw a rope between two passes far finer than can be spun.** Only the yarn is held to 40
  fibers across. One card for 40 tex has its first pass deliver 15 tex, about 17 across, with no warning.
- **Two values of `hold_mm` can match one measured CV,** and the README says to set it by matching. On one
  frame, holds of 1, 3, 10, 40 and 150 gave CVs of 7.1, 8.4, 11.7, 8.8 and 6.7.
- **A mistyped folder in `--save` costs the whole search.** It's only noticed afterwards, and then the
  setting isn't printed either. The exit code is 3, as the ticket asked.
