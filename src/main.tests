// The tests in commands/ run the real main on a simulated machine, by these helpers. Those here
// call main's own functions, on generated mills.
import json
import server/scenarios { CommandResult }
import ./helpers { AnyPass, FrameGap, fixed_pass, notched, plain_mill, small_mill }

pub fn with_mill(entered: Mill, scene: fn()) {
  scenarios.run(main, autostart: false, files: [("mill.json", json.encode(entered))], scene)
}

pub fn printed(lines: [Str]) -> CommandResult { CommandResult { stdout: lines.join("\n") + "\n" } }

pub fn refused(message: Str) -> CommandResult {
  CommandResult { exit_code: 2, stderr: "rollers: {message}\n" }
}

pub fn cannot_be_made(message: Str) -> CommandResult {
  CommandResult { ..refused(message), exit_code: 1 }
}

// The rope is as light as can be, and the fibers are coarse, so that there are few of them.
test "any fibers and settings give a report or a reason, and never a panic" (
  lengths_mm: mill.Lengths,
  stretch_percent: mill.Percent,
  unevenness_percent: mill.Unevenness,
  first: AnyPass,
  second: AnyPass?,
) {
  set_time_limit(120s)
  var entered = small_mill()
  entered.rope = mill.CardedRope { grams_per_m: 0.01, unevenness_percent, sample_m: 5 }
  entered.lots = [
    mill.Lot { name: "a", share_percent: 100, microns: 40, stretch_percent, lengths_mm },
  ]
  entered.passes = [first, second].filter_map(given => given).map(given => given.pass())

  text = simulate(entered, View { at: none }) catch line.Stop(_) { return }
  expect text.contains("Whole line") and not text.contains("NaN") and not text.contains("inf")
}

type NearNotch = Int where 1 <= it <= 70

test "whatever the notches, both searches find a setting, and its gaps are among them" (
  narrowest: [FrameGap; 2],
  notch_mm: [NearNotch; 2],
) {
  set_time_limit(120s)
  var entered = plain_mill()
  entered.max_breaks_percent = 100
  entered.rope = mill.CardedRope { grams_per_m: 0.04, unevenness_percent: 0, sample_m: 4 }
  entered.lots[0].lengths_mm = [30, 45, 60]
  entered.passes = [0, 1].map(index => {
    notched(fixed_pass(narrowest[index], 4), narrowest[index], 110, notch_mm[index])
  })

  entered.passes[1].machine.capacity = 2
  ordered = Order { tex: 35, kg: 1, card: true, save: none }
  for choice in [recommend(entered), plan_order(entered, ordered)] {
    for index, pass in choice.passes {
      expect List
        .filled_by(71, count => narrowest[index] + count * notch_mm[index])
        .has(pass.gap_mm)
      expect pass.gap_mm <= 110
    }
  }
}
