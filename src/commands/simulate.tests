// What `simulate` and `profile` print.
import csv
import json
import server/scenarios { run_command }
import /src/helpers { frame_mill, notched_mill, small_mill }
import /src/main { refused, with_mill }

test "the printed account adds up in every row" with scenarios {
  var entered = small_mill()
  entered.passes[1].gap_mm = 45
  with_mill(entered, () => {
    result = run_command("simulate mill.json")
    output = result.stdout
    expect result.exit_code == 0 and output.contains("which is OVER the limit of 5%")
    for row in output.lines().last_items(3) {
      counts = row.replace(",", "").words().list().last_items(6).filter_map(word => word.to_int())
      expect counts[0] > 1000 and counts[0] + counts[1] == counts[2..].sum()
    }
  })
}

test "the close-up can be put anywhere on the yarn" with scenarios {
  with_mill(small_mill(), () => {
    expect run_command("simulate mill.json").stdout.contains(", the worst place\n")
    moved = run_command("simulate mill.json --at 5.5").stdout
    expect moved.contains("Close-up around 5.50 m\n") and moved.contains(" 4.45 m ")
    expect run_command("simulate mill.json --at 15")
      == refused("--at is beyond the yarn, which ends at 13.77 m")

    expect run_command("simulate mill.json --at 0").stdout.contains("Close-up around 0.00 m\n")
    expect run_command("simulate mill.json --at 13.77").stdout.contains(" 11.67 m ")
    expect run_command("simulate mill.json --at 13.78").exit_code == 2
    expect run_command("simulate mill.json --at -1")
      == refused("--at must be at least 0 (see --help)")
  })
}

test "the profile has the yarn that the report describes" with scenarios {
  with_mill(small_mill(), () => {
    rows = csv.rows(run_command("profile mill.json").stdout, ',')
    expect rows[0] == ["position_m", "tex", "fault"] and rows[101][0] == "1.00"
    expect Set.of(rows[1..].map(row => row[2])) == Set.of(["", "thin", "thick"])

    mean = rows[1..].filter_map(row => row[1].to_float()).sum() / F64(rows.size - 1)
    expect run_command("simulate mill.json").stdout.contains("13.8 m of {mean.to_fixed(1)} tex")

    // Another sample would have much the same mean, but not the same worst place.
    worst = rows[1..].max_by(row => ((row[1].to_float() else panic("it's a weight")) - mean).abs())
      else panic("there are rows")
    expect run_command("simulate mill.json").stdout.contains("around {worst[0]} m, the worst place")
  })
}

test "where long fibers break, the yarn's tapered start isn't its worst place" with scenarios {
  set_time_limit(120s)
  var entered = frame_mill()
  entered.rope.grams_per_m = 3
  entered.lots[0].lengths_mm = [200, 250, 300]
  entered.passes[0].ratio = 10
  with_mill(entered, () => {
    output = run_command("simulate mill.json").stdout
    expect output.contains("and 0.0 thin places") and not output.contains("Close-up around 0.")
    expect output.lines()[1].words().get(6) == "4.7"

    rows = csv.rows(run_command("profile mill.json").stdout, ',')
    first_meter = rows[1..101].filter_map(row => row[1].to_float())
    expect (first_meter.sum() / 100.0 / 296.0 - 1.0).abs() < 0.03
  })
}

test "a notch is simulated as the same gap is without notches" with scenarios {
  command = each("simulate", "profile")
  var entered = notched_mill(112)
  entered.rope.grams_per_m = 0.5
  with_mill(entered, () => {
    result = run_command("{command} mill.json")
    without = json.encode(entered).replace(`"notch_mm":10,`, "")
    expect not without.contains("notch") and run_command("{command} -", input: without) == result
    expect command == "profile"
      or result.stdout.contains(
        "\n1 frame      1     112      4  125.0   7.5          7.0      0.00\n"
      )
    expect result.exit_code == 0
  })
}
