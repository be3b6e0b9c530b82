// What `recommend` prints, and when it refuses.
import json
import server/scenarios { CommandResult, run_command }
import /src/helpers { fixed_pass, notched, pass_of, plain_mill, samples_of, small_mill }
import /src/line { Sample }
import /src/main { refused, with_mill }
import /src/mill { Mill }

// A row's new gap, ropes and ratio. Each is written as "90 → 62" or "keep 2".
fn recommended_in(row: Str) -> List<Text> {
  words = row.replace("keep", "_ →").words().list()
  [words[4], words[7], words[10]]
}

fn percents_in(text: Str) -> List<mill.Hundredths> {
  text.words()
    .filter(word => word.has('%'))
    .filter_map(word => mill.Hundredths.read(word.cut('%').0))
}

fn cv_in_row(report_text: Str, title: Str) -> F64 {
  row = report_text.lines().first_where(row => row.starts_with("{title}  "))
    else panic("no {title}")
  row.words().get(2)?.to_float() else panic("a CV is a number")
}

test "entering the recommended setting gives the yarn that was promised" with scenarios {
  with_mill(small_mill(), () => {
    var entered = small_mill()
    output = run_command("recommend mill.json").stdout
    expect output.starts_with("Recommended setting (")
    for index, row in output.lines()[3..5] {
      [gap, ropes, ratio] = recommended_in(row) else panic("there are three columns")
      entered.passes[index] = pass_of(
        gap.to_int() else panic("a gap is whole"),
        mill.Hundredths.read(ratio) else panic("a ratio is a number"),
        ropes.to_int() else panic("ropes are whole"),
      )
    }

    again = run_command("simulate -", input: json.encode(entered)).stdout
    expect again.contains("which is within the limit of 5%") and output.ends_with(again)
  })
}

test "a recommendation gives a notch, in its table and in the saved mill" with scenarios {
  var entered = plain_mill()
  entered.passes = [notched(mill.Pass { ..fixed_pass(192, 12), ratio: 4 }, 42, 200, 50)]
  with_mill(entered, () => {
    output = run_command("recommend mill.json --save new.json").stdout
    expect recommended_in(output.lines()[3]) == ["92", "1", "4"]
    saved = scenarios.read_file("new.json") else panic("it was saved")
    expect mill.parse(saved).passes == [mill.Pass { ..entered.passes[0], gap_mm: 92 }]
  })
}

test "a setting that can't be bettered is kept" with scenarios {
  var entered = small_mill()
  entered.passes = [pass_of(100, 8, 1)]
  entered.passes[0].machine.min_gap_mm = 100
  with_mill(entered, () => {
    expect run_command("recommend mill.json").stdout.lines()[..4] == [
      "Keep the present setting. None was clearly better (1 setting tried, with a breakage limit of 5%).",
      "",
      "Pass       Gap mm   Ropes   Ratio",
      "1 frame  keep 100  keep 1  keep 8",
    ]
  })
}

test "the figures on fresh fibers are from a second sample, and the others from the first"
    with scenarios {
  var entered = small_mill()
  entered.max_breaks_percent = 100
  entered.passes = [pass_of(50, 8, 1)]
  entered.passes[0].machine.min_gap_mm = 50
  entered.passes[0].machine.max_gap_mm = 50
  breaks = samples_of(entered).map(sample => line.run(sample, entered.passes).breaks_percent())
  expect breaks[0] != breaks[1]
  with_mill(entered, () => {
    rows = run_command("recommend mill.json").stdout.lines()[6..10]
    expect rows[0].starts_with("Now") and rows[0].ends_with(" {breaks[0]}")
    expect rows[1].starts_with("  on fresh fibers") and rows[1].ends_with(" {breaks[1]}")
    expect rows[2].starts_with("Recommended") and rows[2].ends_with(" {breaks[0]}")
    expect rows[3].starts_with("  on fresh fibers") and rows[3].ends_with(" {breaks[1]}")

    // With the limit between the two, the setting was only lucky on one of them.
    var strict = copy entered
    strict.max_breaks_percent = max(breaks[0], breaks[1]) - 0.01
    expect breaks[0] <= strict.max_breaks_percent
    expect run_command("recommend -", input: json.encode(strict)) == CommandResult {
      exit_code: 1,
      stderr: "rollers: no setting kept to the breakage limit of {strict.max_breaks_percent}% on both samples. The gentlest broke {breaks[0]}% on one and {breaks[1]}% on the other\n",
    }
  })
}

test "if the present setting is only over the limit on fresh fibers, that is said" with scenarios {
  var entered = small_mill()
  entered.passes = [pass_of(50, 8, 1)]
  entered.passes[0].machine.max_gap_mm = each(50, 100)  // With 50, there is nothing to recommend.
  breaks = samples_of(entered).map(sample => line.run(sample, entered.passes).breaks_percent())
  expect breaks[0] < breaks[1]
  entered.max_breaks_percent = breaks[0]
  with_mill(entered, () => {
    expect run_command("simulate mill.json").stdout.contains("which is within the limit")
    result = run_command("recommend mill.json")
    expect (result.stdout + result.stderr).contains(" {breaks[1]}%")
  })
}

type NarrowGap = Int where 50 <= it <= 65
type SpareMm = Int where 0 <= it <= 3

// The limit is what `simulate` shows for the present setting, so the second sample often decides.
test "the operator is shown a reason for giving up a setting, and a limit that can be kept to" (
  seed: Int,
  gap_mm: NarrowGap,
  spare_mm: SpareMm,
) with scenarios {
  set_time_limit(120s)
  var entered = small_mill()
  entered.seed = seed
  entered.rope.sample_m = 1
  entered.passes = [pass_of(gap_mm, 4, 1)]
  entered.passes[0].machine = mill.Machine {
    ..entered.passes[0].machine,
    capacity: 1,
    max_gap_mm: gap_mm + spare_mm,
  }

  limit = line.run(Sample(entered), entered.passes).breaks_percent()
  entered.max_breaks_percent = limit
  with_mill(entered, () => {
    result = run_command("recommend mill.json")
    (advice_text, _) = result.stdout.cut_text("With the recommended setting")
    most = percents_in(advice_text + result.stderr).max() else panic("the limit is given")
    if result.exit_code == 0 {
      expect most > limit or cv_in_row(advice_text, "Recommended") <= cv_in_row(advice_text, "Now")
    } else {
      raised = json.encode(Mill { ..entered, max_breaks_percent: most })
      expect most > limit and run_command("recommend -", input: raised).exit_code == 0
    }
  })
}

test "if every setting breaks too much, none is printed" with scenarios {
  var entered = small_mill()
  entered.lots[0].lengths_mm = [200]
  with_mill(entered, () => {
    result = run_command("recommend mill.json")
    expect result.exit_code == 1 and result.stdout == ""
    expect result.stderr.starts_with("rollers: no setting kept to the breakage limit of 5.00%")
  })
}

test "a sample that is too short for a rope count at any gap is refused, and it isn't skipped"
    with scenarios {
  var entered = small_mill()
  entered.rope.sample_m = 1
  entered.passes = [pass_of(90, 2, 1)]
  entered.passes[0].machine.min_gap_mm = 90
  entered.passes[0].machine.max_gap_mm = 90
  with_mill(entered, () => {
    expect run_command("simulate mill.json").exit_code == 0
    expect run_command("recommend mill.json") == refused(
      "a setting couldn't be tried: pass 1 gets 1.0 m of rope and needs 1.1 m, so raise sample_m"
    )
  })
}
