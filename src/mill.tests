fn refusal(from: Str, to: Str) -> Text {
  _ = parse(example.replace(from, to)) catch e { return "{e}" }
  "accepted"
}

test "the example is read, with defaults for what it leaves out" {
  mill = parse(example)
  expect mill.lots.map(lot => lot.stretch_percent.units) == [35_00, 30_00]
  expect mill.passes.map(pass => pass.ropes) == [4, 3, 1]
  expect mill.passes[0].machine.hold_mm == 40
}

test "only whole ropes are accepted, up to the machine's capacity" {
  expect refusal(`"ropes": 4`, `"ropes": 8`) == "accepted"
  expect refusal(`"ropes": 4`, `"ropes": 9`)
    == `"passes[0]": has more ropes than the machine's capacity`
  expect refusal(`"ropes": 4`, `"ropes": 2.5`) == `"passes[0].ropes": must be a whole number`
  expect refusal(`"ropes": 4`, `"ropes": 0`) == `"passes[0].ropes": must be 1 to 64`
}

test "a setting that the machine can't take is refused" {
  expect refusal(`"gap_mm": 180`, `"gap_mm": 201`)
    == `"passes[2]": has a gap outside the machine's range`
  expect refusal(`"gap_mm": 180`, `"gap_mm": 89`)
    == `"passes[0]": has a gap outside the machine's range`
  expect refusal(`"ratio": 8`, `"ratio": 20.01`)
    == `"passes[2]": has a ratio above the machine's max_ratio`
  expect refusal(`"ratio": 8`, `"ratio": 0.99`) == `"passes[2].ratio": must be 1 to 200`
}

test "a mistake in the blend is refused" {
  expect refusal(`"share_percent": 75`, `"share_percent": 74.99`)
    == `"lots": the shares have to add up to 100`
  expect refusal(`"stretch_percent"`, `"strech_percent"`)
    == `"lots[1]": line 23: strech_percent isn't allowed here. Did you mean stretch_percent?`
}
