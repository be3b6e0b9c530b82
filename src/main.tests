// These tests run the real main on a simulated machine.
import csv
import json
import server/scenarios { CommandResult, run_command }
import ./helpers { fixed_pass, notched, plain_mill, small_mill }

fn with_mill(entered: Mill, scene: fn()) {
  scenarios.run(main, autostart: false, files: [("mill.json", json.encode(entered))], scene)
}

fn refused(message: Str) -> CommandResult {
  CommandResult { exit_code: 2, stderr: "rollers: {message}\n" }
}

test "the example that is printed can be read back" with scenarios {
  with_mill(small_mill(), () => {
    expect mill.parse(run_command("example").stdout).passes.size == 3
  })
}

test "the printed account adds up in every row" with scenarios {
  var entered = small_mill()
  entered.passes[1].gap_mm = 45
  with_mill(entered, () => {
    result = run_command("simulate mill.json")
    output = result.stdout
    expect result.exit_code == 0 and output.contains("which is OVER the limit of 5%")
    for row in output.lines().last_items(3) {
      counts = row.replace(",", "").words().list().last_items(6).filter_map(word => word.to_int())
      expect counts[0] > 1000 and counts[0] + counts[1] == counts[2..].sum()
    }
  })
}

test "the same seed gives the same report, from a file or from standard input" with scenarios {
  with_mill(small_mill(), () => {
    first = run_command("simulate mill.json")
    expect first.exit_code == 0 and first.stdout.contains("0.00%, which is within the limit of 5%")
    expect run_command("simulate - --seed 1", input: json.encode(small_mill())) == first
    expect run_command("simulate mill.json --seed 2").stdout != first.stdout
  })
}

test "--seed takes the place of the file's seed, in every command" with scenarios {
  command = each("simulate", "profile", "recommend", "order --tex 40 --kg 1")
  var entered = small_mill()
  entered.passes = [helpers.pass_of(100, 8, 1)]
  with_mill(entered, () => {
    chosen = run_command("{command} mill.json --seed -7")
    expect chosen.exit_code == 0 and chosen != run_command("{command} mill.json")
    expect chosen == run_command("{command} -", input: json.encode(Mill { ..entered, seed: -7 }))
  })
}

test "a file that can't be used is explained" with scenarios {
  var entered = small_mill()
  entered.rope.sample_m = 1
  entered.passes[0].ropes = 4
  with_mill(entered, () => {
    expect run_command("simulate mill.json")
      == refused("pass 1 gets 1.0 m of rope and needs 1.5 m, so raise sample_m")
    expect run_command("simulate other.json") == refused(`"other.json": no such file or folder`)
    expect run_command("simulate -", input: "\{\n\"seed\": 1,\n}")
      == refused("must be JSON, but has a syntax error at line 3, column 1")
    expect run_command("simulate -", input: json.encode(entered).replace(`"ropes":4`, `"ropes":5`))
      == refused(`"passes[0]": has more ropes than the machine's capacity`)
  })
}

test "a sample that is only just too short isn't said to be as long as is needed" with scenarios {
  var entered = small_mill()
  entered.rope.sample_m = 1
  entered.passes[0] = helpers.pass_of(84, 4, 3)
  with_mill(entered, () => {
    expect run_command("simulate mill.json")
      == refused("pass 1 gets 1.0 m of rope and needs 1.1 m, so raise sample_m")
  })
}

test "a sample that is too large, or that makes no yarn, is refused by every command"
    with scenarios {
  command = each("simulate -", "profile -", "recommend -")
  with_mill(small_mill(), () => {
    var entered = small_mill()
    entered.rope = mill.CardedRope { grams_per_m: 1000, sample_m: 10_000 }
    expect run_command(command, input: json.encode(entered))
      == refused("the sample has over 10,000,000 fibers, so lower sample_m")

    entered.rope = mill.CardedRope { grams_per_m: 0.01, sample_m: 501 }
    entered.passes = [helpers.pass_of(90, 8, 1)]
    entered.passes[0].machine.max_ratio = 200
    entered.passes[0].ratio = 200
    expect run_command(command, input: json.encode(entered))
      == refused("pass 1 would deliver over 100000.0 m, so lower sample_m")

    // Neither lot's share is enough for half a fiber, so the sample has none.
    entered.rope.sample_m = 1
    entered.lots =
      List.filled(2, mill.Lot { name: "a", share_percent: 50, microns: 150, lengths_mm: [600] })
    expect run_command(command, input: json.encode(entered))
      == refused("pass 1 delivers nothing: the fibers are too short or too few")
  })
}

test "the close-up can be put anywhere on the yarn" with scenarios {
  with_mill(small_mill(), () => {
    expect run_command("simulate mill.json").stdout.contains(", the worst place\n")
    moved = run_command("simulate mill.json --at 5.5").stdout
    expect moved.contains("Close-up around 5.50 m\n") and moved.contains(" 4.45 m ")
    expect run_command("simulate mill.json --at 15")
      == refused("--at is beyond the yarn, which ends at 13.77 m")

    expect run_command("simulate mill.json --at 0").stdout.contains("Close-up around 0.00 m\n")
    expect run_command("simulate mill.json --at 13.77").stdout.contains(" 11.67 m ")
    expect run_command("simulate mill.json --at 13.78").exit_code == 2
    expect run_command("simulate mill.json --at -1")
      == refused("--at must be at least 0 (see --help)")
  })
}

test "the profile has the yarn that the report describes" with scenarios {
  with_mill(small_mill(), () => {
    rows = csv.rows(run_command("profile mill.json").stdout, ',')
    expect rows[0] == ["position_m", "tex", "fault"] and rows[101][0] == "1.00"
    expect Set.of(rows[1..].map(row => row[2])) == Set.of(["", "thin", "thick"])

    mean = rows[1..].filter_map(row => row[1].to_float()).sum() / F64(rows.size - 1)
    expect run_command("simulate mill.json").stdout.contains("13.8 m of {mean.to_fixed(1)} tex")

    // Another sample would have much the same mean, but not the same worst place.
    worst = rows[1..].max_by(row => ((row[1].to_float() else panic("it's a weight")) - mean).abs())
      else panic("there are rows")
    expect run_command("simulate mill.json").stdout.contains("around {worst[0]} m, the worst place")
  })
}

// A row's new gap, ropes and ratio. Each is written as "90 → 62" or "keep 2".
fn recommended_in(row: Str) -> List<Text> {
  words = row.replace("keep", "_ →").words().list()
  [words[4], words[7], words[10]]
}

test "entering the recommended setting gives the yarn that was promised" with scenarios {
  with_mill(small_mill(), () => {
    var entered = small_mill()
    output = run_command("recommend mill.json").stdout
    expect output.starts_with("Recommended setting (")
    for index, row in output.lines()[3..5] {
      [gap, ropes, ratio] = recommended_in(row) else panic("there are three columns")
      entered.passes[index] = helpers.pass_of(
        gap.to_int() else panic("a gap is whole"),
        mill.Hundredths.read(ratio) else panic("a ratio is a number"),
        ropes.to_int() else panic("ropes are whole"),
      )
    }

    again = run_command("simulate -", input: json.encode(entered)).stdout
    expect again.contains("which is within the limit of 5%") and output.ends_with(again)
  })
}

test "the figures on fresh fibers are from a second sample, and the others from the first"
    with scenarios {
  var entered = small_mill()
  entered.max_breaks_percent = 100
  entered.passes = [helpers.pass_of(50, 8, 1)]
  entered.passes[0].machine.min_gap_mm = 50
  entered.passes[0].machine.max_gap_mm = 50
  breaks = [0, 1].map(number => line.run(Sample(entered, number), entered.passes).breaks_percent())
  expect breaks[0] != breaks[1]
  with_mill(entered, () => {
    rows = run_command("recommend mill.json").stdout.lines()[6..10]
    expect rows[0].starts_with("Now") and rows[0].ends_with(" {breaks[0]}")
    expect rows[1].starts_with("  on fresh fibers") and rows[1].ends_with(" {breaks[1]}")
    expect rows[2].starts_with("Recommended") and rows[2].ends_with(" {breaks[0]}")
    expect rows[3].starts_with("  on fresh fibers") and rows[3].ends_with(" {breaks[1]}")

    // With the limit between the two, the setting was only lucky on one of them.
    var strict = copy entered
    strict.max_breaks_percent = max(breaks[0], breaks[1]) - 0.01
    expect breaks[0] <= strict.max_breaks_percent
    expect run_command("recommend -", input: json.encode(strict)) == CommandResult {
      exit_code: 1,
      stderr: "rollers: no setting kept to the breakage limit of {strict.max_breaks_percent}% on both samples. The gentlest broke {breaks[0]}% on one and {breaks[1]}% on the other\n",
    }
  })
}

test "if the present setting is only over the limit on fresh fibers, that is said" with scenarios {
  var entered = small_mill()
  entered.passes = [helpers.pass_of(50, 8, 1)]
  entered.passes[0].machine.max_gap_mm = each(50, 100)  // With 50, there is nothing to recommend.
  breaks = [0, 1].map(number => line.run(Sample(entered, number), entered.passes).breaks_percent())
  expect breaks[0] < breaks[1]
  entered.max_breaks_percent = breaks[0]
  with_mill(entered, () => {
    expect run_command("simulate mill.json").stdout.contains("which is within the limit")
    result = run_command("recommend mill.json")
    expect (result.stdout + result.stderr).contains(" {breaks[1]}%")
  })
}

fn percents_in(text: Str) -> List<mill.Hundredths> {
  text.words()
    .filter(word => word.has('%'))
    .filter_map(word => mill.Hundredths.read(word.cut('%').0))
}

fn cv_in_row(report_text: Str, title: Str) -> F64 {
  row = report_text.lines().first_where(row => row.starts_with("{title}  "))
    else panic("no {title}")
  row.words().get(2)?.to_float() else panic("a CV is a number")
}

type NarrowGap = Int where 50 <= it <= 65
type SpareMm = Int where 0 <= it <= 3

// The limit is what `simulate` shows for the present setting, so the second sample often decides.
test "the operator is shown a reason for giving up a setting, and a limit that can be kept to" (
  seed: Int,
  gap_mm: NarrowGap,
  spare_mm: SpareMm,
) with scenarios {
  set_time_limit(120s)
  var entered = small_mill()
  entered.seed = seed
  entered.rope.sample_m = 1
  entered.passes = [helpers.pass_of(gap_mm, 4, 1)]
  entered.passes[0].machine = mill.Machine {
    ..entered.passes[0].machine,
    capacity: 1,
    max_gap_mm: gap_mm + spare_mm,
  }

  limit = line.run(Sample(entered), entered.passes).breaks_percent()
  entered.max_breaks_percent = limit
  with_mill(entered, () => {
    result = run_command("recommend mill.json")
    (advice_text, _) = result.stdout.cut_text("With the recommended setting")
    most = percents_in(advice_text + result.stderr).max() else panic("the limit is given")
    if result.exit_code == 0 {
      expect most > limit or cv_in_row(advice_text, "Recommended") <= cv_in_row(advice_text, "Now")
    } else {
      raised = json.encode(Mill { ..entered, max_breaks_percent: most })
      expect most > limit and run_command("recommend -", input: raised).exit_code == 0
    }
  })
}

test "a setting that can't be bettered is kept" with scenarios {
  var entered = small_mill()
  entered.passes = [helpers.pass_of(100, 8, 1)]
  entered.passes[0].machine.min_gap_mm = 100
  with_mill(entered, () => {
    expect run_command("recommend mill.json").stdout.lines()[..4] == [
      "Keep the present setting. None was clearly better (1 setting tried, with a breakage limit of 5%).",
      "",
      "Pass       Gap mm   Ropes   Ratio",
      "1 frame  keep 100  keep 1  keep 8",
    ]
  })
}

test "if every setting breaks too much, none is printed" with scenarios {
  var entered = small_mill()
  entered.lots[0].lengths_mm = [200]
  with_mill(entered, () => {
    result = run_command("recommend mill.json")
    expect result.exit_code == 1 and result.stdout == ""
    expect result.stderr.starts_with("rollers: no setting kept to the breakage limit of 5.00%")
  })
}

test "a sample that is too short for a rope count at any gap is refused, and it isn't skipped"
    with scenarios {
  var entered = small_mill()
  entered.rope.sample_m = 1
  entered.passes = [helpers.pass_of(90, 2, 1)]
  entered.passes[0].machine.min_gap_mm = 90
  entered.passes[0].machine.max_gap_mm = 90
  with_mill(entered, () => {
    expect run_command("simulate mill.json").exit_code == 0
    expect run_command("recommend mill.json") == refused(
      "a setting couldn't be tried: pass 1 gets 1.0 m of rope and needs 1.1 m, so raise sample_m"
    )
  })
}

data AnyPass { gap_mm: mill.GapMm, ratio: mill.Ratio, ropes: mill.RopeCount, hold_mm: mill.HoldMm }

// The rope is as light as can be, and the fibers are coarse, so that there are few of them.
test "any fibers and settings give a report or a reason, and never a panic" (
  lengths_mm: mill.Lengths,
  stretch_percent: mill.Percent,
  unevenness_percent: mill.Unevenness,
  first: AnyPass,
  second: AnyPass?,
) {
  set_time_limit(120s)
  var entered = small_mill()
  entered.rope = mill.CardedRope { grams_per_m: 0.01, unevenness_percent, sample_m: 5 }
  entered.lots = [
    mill.Lot { name: "a", share_percent: 100, microns: 40, stretch_percent, lengths_mm },
  ]
  entered.passes = [first, second].filter_map(given => given).map(given => mill.Pass {
    gap_mm: given.gap_mm,
    ratio: given.ratio,
    ropes: given.ropes,
    machine: mill.Machine {
      name: "frame",
      capacity: 64,
      min_gap_mm: 20,
      max_gap_mm: 1000,
      max_ratio: 200,
      hold_mm: given.hold_mm,
    },
  })

  text = simulate(entered, View { at: none }) catch line.Stop(_) { return }
  expect text.contains("Whole line") and not text.contains("NaN") and not text.contains("inf")
}

// The mill that the cases in the ticket for orders start from.
fn frame_mill() -> Mill {
  var entered = plain_mill()
  entered.rope = mill.CardedRope { grams_per_m: 1, unevenness_percent: 0, sample_m: 10 }
  entered.passes = [mill.Pass { ..fixed_pass(100, 12), ratio: 4 }]
  entered
}

fn printed(lines: [Str]) -> CommandResult { CommandResult { stdout: lines.join("\n") + "\n" } }

fn cannot_be_made(message: Str) -> CommandResult {
  CommandResult { ..refused(message), exit_code: 1 }
}

test "a card has a line for each pass and lot, and its total is the lots added up" with scenarios {
  var entered = frame_mill()
  entered.lots = [
    mill.Lot { ..entered.lots[0], share_percent: 75 },
    mill.Lot { name: "fawn", share_percent: 25, microns: 28, lengths_mm: [60, 75] },
  ]
  entered.passes = [fixed_pass(100, 4), fixed_pass(95, 5)]
  entered.passes[1].machine.name = "spinner"
  for edit pass in entered.passes { pass.ratio = 2 }
  with_mill(entered, () => {
    expect run_command("order mill.json --tex 50 --kg 2000 --card") == printed([
      "Order: 2000 kg of 50 tex",
      "1 frame: gap 100 mm, ropes 1, ratio 4",
      "2 spinner: gap 95 mm, ropes 1, ratio 5",
      "Weigh out 2000.2 kg of carded fleece:",
      "white: 1500.1 kg",
      "fawn: 500.1 kg",
    ])
  })
}

test "a yarn that is heavier than the rope takes more ropes" with scenarios {
  var entered = frame_mill()
  entered.passes[0].machine.capacity = 2
  with_mill(small_mill(), () => {
    command = "order - --tex 1500.50 --kg 7.25 --card --seed 3"
    expect run_command(command, input: json.encode(entered)) == printed([
      "Order: 7.25 kg of 1500.5 tex",
      "1 frame: gap 100 mm, ropes 2, ratio 1.33",
      "Weigh out 7.3 kg of carded fleece:",
      "white: 7.3 kg",
    ])
  })
}

test "short waste lowers the ratio, and takes more fleece" with scenarios {
  var entered = frame_mill()
  entered.lots = [
    mill.Lot { ..entered.lots[0], share_percent: 80 },
    mill.Lot { name: "noils", share_percent: 20, microns: 25, lengths_mm: [10] },
  ]
  with_mill(entered, () => {
    expect run_command("order mill.json --tex 640 --kg 4.25 --card") == printed([
      "Order: 4.25 kg of 640 tex",
      "1 frame: gap 100 mm, ropes 1, ratio 1.25",
      "Weigh out 5.4 kg of carded fleece:",
      "white: 4.3 kg",
      "noils: 1.1 kg",
    ])
  })
}

test "after the card come a blank line and just what simulate prints" with scenarios {
  var entered = plain_mill()
  entered.passes = [fixed_pass(100, 12)]
  with_mill(entered, () => {
    var chosen = copy entered
    chosen.passes[0].ratio = 2
    simulated = run_command("simulate -", input: json.encode(chosen)).stdout
    card = run_command("order mill.json --tex 50 --kg 1 --card").stdout
    expect run_command("order mill.json --tex 50 --kg 1")
      == CommandResult { stdout: "{card}\n{simulated}" }
  })
}

test "an order that is out of reach is given the lightest and heaviest yarn" with scenarios {
  with_mill(frame_mill(), () => {
    expect run_command("order mill.json --tex 70 --kg 10") == cannot_be_made(
      "70 tex is out of the machines' reach. Their lightest yarn is 83.33 tex and their heaviest is 1000 tex"
    )

    var entered = plain_mill()
    entered.passes = [fixed_pass(100, 1.25)]
    entered.passes[0].machine.capacity = 2
    expect run_command("order - --tex 120 --kg 10", input: json.encode(entered)) == cannot_be_made(
      "120 tex is out of the machines' reach. Their lightest yarn is 80 tex and their heaviest is 200 tex, but no whole numbers of ropes give that weight"
    )
  })
}

test "an order that is too fine is told how many fibers across it would be" with scenarios {
  var entered = frame_mill()
  entered.passes[0].machine.max_ratio = 60
  with_mill(entered, () => {
    expect run_command("order mill.json --tex 20 --kg 10")
      == cannot_be_made("the yarn would be 31.1 fibers across, and it takes 40 to spin")
    expect run_command("order mill.json --tex 25.71 --kg 10").stderr.contains(" 39.9 fibers")
  })
}

test "an order that breaks too much is given the least breakage on each sample" with scenarios {
  var entered = frame_mill()
  entered.lots[0].lengths_mm = [150]
  entered.passes[0].ratio = 1.05
  trial = order.try_aimed(entered, helpers.samples_of(entered), entered.passes, 100)
  breaks = [trial.run.breaks_percent(), trial.check.breaks_percent()]
  expect breaks[0] != breaks[1]
  with_mill(entered, () => {
    expect run_command("order mill.json --tex 100 --kg 10") == cannot_be_made(
      "no setting tried kept to the breakage limit of 2.00% on both samples. The least was {breaks[0]}% on one and {breaks[1]}% on the other"
    )
  })
}

test "if the samples' weights disagree, a longer sample is asked for, and that helps"
    with scenarios {
  var entered = plain_mill()
  entered.rope.unevenness_percent = 40
  entered.rope.sample_m = 1
  entered.passes = [mill.Pass { ..fixed_pass(200, 12), ratio: 2 }]
  tex = helpers.samples_of(entered).map(sample => {
    line.run(sample, entered.passes).yarn().evenness.mean_tex.to_fixed(2)
  })

  with_mill(entered, () => {
    expect run_command("order mill.json --tex 50 --kg 10") == cannot_be_made(
      "the two samples' weights disagree too much, so raise sample_m. They came to {tex[0]} and {tex[1]} tex, and both have to be within 2% of 50"
    )

    var longer = copy entered
    longer.rope.sample_m = 20
    expect run_command("order - --tex 50 --kg 10", input: json.encode(longer)).exit_code == 0
  })
}

test "an order's weight and kilos are needed, and have to be in range" with scenarios {
  with_mill(plain_mill(), () => {
    for tex in ["0.99", "100000.01", "50.001", "fine"] {
      expect run_command("order mill.json --tex {tex} --kg 1").exit_code == 2
    }

    for rest in [
      "--tex 50",
      "--kg 1",
      "--tex 50 --kg 0",
      "--tex 50 --kg 100000.01",
      "--tex 50 --kg 1.001",
    ] {
      expect run_command("order mill.json {rest}").exit_code == 2
    }

    for rest in ["--tex 1 --kg 0.01", "--tex 100000 --kg 100000"] {
      expect run_command("order mill.json {rest}").stderr.contains("reach")
    }
  })
}

test "an order refuses a sample of the wrong size, or one that makes no yarn" with scenarios {
  command = "order - --tex 50 --kg 1"
  with_mill(plain_mill(), () => {
    var entered = plain_mill()
    entered.rope.sample_m = 1
    entered.passes = [fixed_pass(300, 8)]
    expect run_command(command, input: json.encode(entered)) == refused(
      "a setting couldn't be tried: pass 1 gets 1.0 m of rope and needs 1.2 m, so raise sample_m"
    )

    entered.lots[0].lengths_mm = [11]
    expect run_command(command, input: json.encode(entered)) == refused(
      "a setting couldn't be tried: pass 1 delivers nothing: the fibers are too short or too few"
    )

    entered.rope.sample_m = 10_000
    expect run_command(command, input: json.encode(entered))
      == refused("the sample has over 10,000,000 fibers, so lower sample_m")
  })
}

test "an order is saved once, and the same name is then refused" with scenarios {
  with_mill(frame_mill(), () => {
    expect run_command("order mill.json --tex 100 --kg 50 --card --save new.json") == printed([
      "Order: 50 kg of 100 tex",
      "1 frame: gap 100 mm, ropes 1, ratio 10",
      "Weigh out 50.1 kg of carded fleece:",
      "white: 50.1 kg",
    ])

    saved = scenarios.read_file("new.json")
    expect run_command("order mill.json --tex 125 --kg 50 --card --save new.json")
      == refused(`can't save "new.json": it already exists`)
    expect saved is not none and scenarios.read_file("new.json") == saved
  })
}

test "simulating the saved mill prints the same report" with scenarios {
  command = each("recommend mill.json --seed 5", "order - --tex 40 --kg 1 --seed 5")
  var entered = small_mill()
  entered.passes = [helpers.pass_of(100, 2, 1)]
  with_mill(entered, () => {
    result = run_command("{command} --save new.json", input: json.encode(entered))
    expect result == run_command(command, input: json.encode(entered))
    again = run_command("simulate new.json")
    expect again.exit_code == 0 and result.stdout.ends_with("\n\n{again.stdout}")
    expect again != run_command("simulate mill.json --seed 5")
  })
}

// There is just one setting to try, and few fibers.
fn quick_mill() -> Mill {
  var entered = plain_mill()
  entered.rope.sample_m = 2
  entered.passes = [mill.Pass { ..fixed_pass(100, 12), ratio: 2 }]
  entered
}

test "a refusal saves nothing, and a name that is taken is refused first" with scenarios {
  command = each("recommend mill.json", "order mill.json --tex 50 --kg 1")
  var entered = quick_mill()
  entered.lots[0].lengths_mm = [200]
  with_mill(entered, () => {
    expect run_command("{command} --save new.json").exit_code == 1
    expect scenarios.read_file("new.json") is none
    expect run_command("{command} --save mill.json")
      == refused(`can't save "mill.json": it already exists`)
    expect scenarios.read_file("mill.json") == json.encode(entered)
  })
}

test "a mill that can't be written exits with 3, and nothing is printed" with scenarios {
  command = each("recommend mill.json", "order mill.json --tex 50 --kg 1")
  with_mill(quick_mill(), () => {
    name = each("missing/new.json", "new.json")
    if name == "new.json" { scenarios.main_host().edit_disk(disk => disk.free_bytes = 0) }
    result = run_command("{command} --save {name}")
    expect result.exit_code == 3 and result.stdout == "" and result.stderr.contains("can't save")
    expect scenarios.read_file(name) is none
  })
}

test "of two runs that save under one name at once, only one does" with scenarios {
  with_mill(quick_mill(), () => {
    scenarios.check_concurrent(
      "order mill.json --tex 80 --kg 1 --card --save new.json",
      "recommend mill.json --save new.json",
    )
  })
}

test "a mill is saved whole or not at all" with scenarios {
  set_time_limit(120s)
  with_mill(quick_mill(), () => {
    scenarios.check_all_or_nothing("order mill.json --tex 80 --kg 1 --card --save new.json")
  })
}

// The mill that the cases in the ticket for notches start from.
fn notched_mill(gap_mm: mill.GapMm) -> Mill {
  var entered = frame_mill()
  entered.passes = [notched(mill.Pass { ..fixed_pass(gap_mm, 12), ratio: 4 }, 92, 125, 10)]
  entered
}

test "a card gives a notch, and the saved mill keeps its notches" with scenarios {
  var entered = frame_mill()
  entered.passes = [notched(mill.Pass { ..fixed_pass(142, 12), ratio: 4 }, 42, 200, 50)]
  with_mill(entered, () => {
    expect run_command("order mill.json --tex 100 --kg 50 --card --save new.json") == printed([
      "Order: 50 kg of 100 tex",
      "1 frame: gap 92 mm, ropes 1, ratio 10",
      "Weigh out 50.1 kg of carded fleece:",
      "white: 50.1 kg",
    ])

    expect run_command("order new.json --tex 125 --kg 20 --card") == printed([
      "Order: 20 kg of 125 tex",
      "1 frame: gap 92 mm, ropes 1, ratio 8",
      "Weigh out 20.1 kg of carded fleece:",
      "white: 20.1 kg",
    ])
  })
}

test "each machine has its own notches, and may have just one" with scenarios {
  var entered = frame_mill()
  entered.lots = [
    mill.Lot { ..entered.lots[0], share_percent: 75 },
    mill.Lot { name: "fawn", share_percent: 25, microns: 28, lengths_mm: [60, 75] },
  ]
  entered.passes = [
    notched(fixed_pass(151, 4), 31, 160, 60),
    notched(fixed_pass(95, 5), 95, 104, 10),
  ]
  entered.passes[1].machine.name = "spinner"
  for edit pass in entered.passes { pass.ratio = 2 }
  with_mill(entered, () => {
    expect run_command("order mill.json --tex 50 --kg 12 --card") == printed([
      "Order: 12 kg of 50 tex",
      "1 frame: gap 91 mm, ropes 1, ratio 4",
      "2 spinner: gap 95 mm, ropes 1, ratio 5",
      "Weigh out 12.2 kg of carded fleece:",
      "white: 9.1 kg",
      "fawn: 3.1 kg",
    ])
  })
}

test "a recommendation gives a notch, in its table and in the saved mill" with scenarios {
  var entered = plain_mill()
  entered.passes = [notched(mill.Pass { ..fixed_pass(192, 12), ratio: 4 }, 42, 200, 50)]
  with_mill(entered, () => {
    output = run_command("recommend mill.json --save new.json").stdout
    expect recommended_in(output.lines()[3]) == ["92", "1", "4"]
    saved = scenarios.read_file("new.json") else panic("it was saved")
    expect mill.parse(saved).passes == [mill.Pass { ..entered.passes[0], gap_mm: 92 }]
  })
}

test "a notch is simulated as the same gap is without notches" with scenarios {
  command = each("simulate", "profile")
  var entered = notched_mill(112)
  entered.rope.grams_per_m = 0.5
  with_mill(entered, () => {
    result = run_command("{command} mill.json")
    without = json.encode(entered).replace(`"notch_mm":10,`, "")
    expect not without.contains("notch") and run_command("{command} -", input: without) == result
    expect command == "profile"
      or result.stdout.contains(
        "\n1 frame      1     112      4  125.0   7.5          7.0      0.00\n"
      )
    expect result.exit_code == 0
  })
}

test "a gap that isn't a notch, or a notch_mm that can't be, is refused by every command"
    with scenarios {
  command = each("simulate -", "profile -", "recommend -", "order - --tex 100 --kg 50")
  source = json.encode(notched_mill(92))
  with_mill(plain_mill(), () => {
    for gap_mm in ["100", "125"] {
      expect run_command(command, input: source.replace(`"gap_mm":92`, `"gap_mm":` + gap_mm))
        == refused(`"passes[0]": has a gap that isn't one of the machine's notches`)
    }

    expect run_command(command, input: source.replace(`"notch_mm":10`, `"notch_mm":0`))
      == refused(`"passes[0].machine.notch_mm": must be 1 to 1000`)
    expect run_command(command, input: source.replace(`"notch_mm":10`, `"notch_mm":2.5`))
      == refused(`"passes[0].machine.notch_mm": must be a whole number`)
  })
}

test "a mill without notch_mm gets the answers of one with a notch_mm of 1" with scenarios {
  command = each("recommend", "order --tex 30 --kg 1")
  input = json.encode(small_mill()).replace(`"notch_mm":1,`, "")
  with_mill(small_mill(), () => {
    result = run_command("{command} -", input: input)
    expect not input.contains("notch") and result.exit_code == 0
    expect result == run_command("{command} mill.json")
  })
}

type NotchGap = Int where 40 <= it <= 100
type NearNotch = Int where 1 <= it <= 70

test "whatever the notches, both searches find a setting, and its gaps are among them" (
  narrowest: [NotchGap; 2],
  notch_mm: [NearNotch; 2],
) {
  set_time_limit(120s)
  var entered = plain_mill()
  entered.max_breaks_percent = 100
  entered.rope = mill.CardedRope { grams_per_m: 0.04, unevenness_percent: 0, sample_m: 4 }
  entered.lots[0].lengths_mm = [30, 45, 60]
  entered.passes = [0, 1].map(index => {
    notched(fixed_pass(narrowest[index], 4), narrowest[index], 110, notch_mm[index])
  })

  entered.passes[1].machine.capacity = 2
  ordered = Order { tex: 35, kg: 1, card: true, save: none }
  for choice in [recommend(entered), plan_order(entered, ordered)] {
    for index, pass in choice.passes {
      expect List
        .filled_by(71, count => narrowest[index] + count * notch_mm[index])
        .has(pass.gap_mm)
      expect pass.gap_mm <= 110
    }
  }
}

// The present setting needs 8 m of rope.
fn wide_mill(sample_m: mill.SampleM) -> Mill {
  var entered = frame_mill()
  entered.rope = mill.CardedRope { grams_per_m: 1, unevenness_percent: 10, sample_m }
  entered.lots[0].lengths_mm = [50, 70, 90]
  entered.passes = [notched(mill.Pass { ..fixed_pass(990, 4), ratio: 2 }, 90, 990, 300)]
  entered.passes[0].machine.capacity = 2
  entered.passes[0].ropes = 2
  entered
}

test "an order is filled though the sample is too short for the present setting" with scenarios {
  set_time_limit(120s)
  with_mill(wide_mill(7), () => {
    expect run_command("simulate mill.json")
      == refused("pass 1 gets 7.0 m of rope and needs 8.0 m, so raise sample_m")
    expect run_command("order mill.json --tex 500 --kg 10 --card") == printed([
      "Order: 10 kg of 500 tex",
      "1 frame: gap 90 mm, ropes 2, ratio 4",
      "Weigh out 10.1 kg of carded fleece:",
      "white: 10.1 kg",
    ])
  })
}

test "an order is refused if the sample is too short for every setting" with scenarios {
  var entered = wide_mill(3)
  entered.passes[0].machine.min_gap_mm = 990
  with_mill(entered, () => {
    expect run_command("order mill.json --tex 500 --kg 10 --card") == refused(
      "a setting couldn't be tried: pass 1 gets 3.0 m of rope and needs 4.0 m, so raise sample_m"
    )
  })
}

// It makes 264.6 tex, and a hundredth more on the spinner's ratio takes it over the limit.
fn touchy_mill() -> Mill {
  var entered = frame_mill()
  entered.rope = mill.CardedRope { grams_per_m: 0.5 }
  entered.lots = [
    mill.Lot { ..entered.lots[0], microns: 30, stretch_percent: 45, lengths_mm: [78, 94, 95] },
  ]
  entered.passes = [
    mill.Pass { ..fixed_pass(80, 1.5), ratio: 1.5 },
    mill.Pass { ..fixed_pass(50, 3), ratio: 1.26 },
  ]
  entered.passes[1].machine.name = "spinner"
  entered
}

test "the yarn that the present setting makes isn't refused for breakage" with scenarios {
  set_time_limit(120s)
  with_mill(touchy_mill(), () => {
    expect run_command("order mill.json --tex 264 --kg 10 --card") == printed([
      "Order: 10 kg of 264 tex",
      "1 frame: gap 80 mm, ropes 1, ratio 1.5",
      "2 spinner: gap 50 mm, ropes 1, ratio 1.26",
      "Weigh out 10.1 kg of carded fleece:",
      "white: 10.1 kg",
    ])
  })
}

test "a finer yarn than the present setting makes can still be refused for it" with scenarios {
  set_time_limit(120s)
  with_mill(touchy_mill(), () => {
    result = run_command("order mill.json --tex 250 --kg 10 --card")
    expect result.exit_code == 1 and result.stdout == "" and result.stderr.contains("breakage")
  })
}

test "where long fibers break, the yarn's tapered start isn't its worst place" with scenarios {
  set_time_limit(120s)
  var entered = frame_mill()
  entered.rope.grams_per_m = 3
  entered.lots[0].lengths_mm = [200, 250, 300]
  entered.passes[0].ratio = 10
  with_mill(entered, () => {
    output = run_command("simulate mill.json").stdout
    expect output.contains("and 0.0 thin places") and not output.contains("Close-up around 0.")
    expect output.lines()[1].words().get(6) == "4.7"

    rows = csv.rows(run_command("profile mill.json").stdout, ',')
    first_meter = rows[1..101].filter_map(row => row[1].to_float())
    expect (first_meter.sum() / 100.0 / 296.0 - 1.0).abs() < 0.03
  })
}
