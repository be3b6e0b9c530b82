import ./helpers { fixed_pass, is_exactly_nearest, notched, pass_of }

fn goal_for(passes: [Pass], target: Tex) -> Goal {
  reach = Reach(passes, 100.0, 100.0)
  fewest_ropes = reach.fewest_ropes(passes, target) else panic("it's within reach")
  Goal { target, reach, fewest_ropes, fed_tex: 100.0, longest_mm: 90.0 }
}

test "every change keeps to the ordered weight" {
  passes: Passes = [pass_of(90, 4, 3), pass_of(70, 3, 2)]
  move: Move =
    each(:like_gaps, :all_gaps, :gap(1), :ropes(0), :ropes(1), :ratio(0), :ratio(1), :leap)
  settings = goal_for(passes, 50).neighbors(passes, move)
  expect settings.count(setting => setting != passes) >= 6
  for setting in settings {
    expect is_exactly_nearest(0.1, setting, 50) and aim.miss(100.0, setting, 50) < 0.25
  }
}

test "another pass draws the ropes that are too many for their own, if there is one" {
  passes: Passes = [pass_of(90, 8, 2), pass_of(90, 1, 1)]
  expect goal_for(passes, 25)
    .neighbors(passes, :ropes(0))
    .has([pass_of(90, 8, 4), pass_of(90, 2, 1)])
  alone: Passes = [passes[0]]
  expect goal_for(alone, 25).neighbors(alone, :ropes(0))
    == [[pass_of(90, 4, 1)], [pass_of(86, 4, 1)]]
}

test "a gap that follows a higher ratio opens no further than the longest fiber" {
  passes: Passes = [pass_of(40, 1, 1)]
  expect goal_for(passes, 100).neighbors(passes, :ropes(0)).has([pass_of(90, 4, 4)])
}

test "a gap that follows a higher ratio opens to the first notch that clears the longest fiber" {
  passes: Passes = [notched(pass_of(40, 1, 1), 40, 200, 45)]
  expect goal_for(passes, 100).neighbors(passes, :ropes(0)).any(setting => setting[0].gap_mm == 130)
  expect goal_for(passes, 100).neighbors(passes, :ropes(0)).all(setting => setting[0].gap_mm <= 130)
}

test "a pass with notches may leave the drawing of more ropes to another" {
  notch_mm = each(1, 60)
  passes: Passes = [pass_of(90, 2, 1), notched(pass_of(40, 2, 1), 40, 100, notch_mm)]
  is_left = goal_for(passes, 25)
    .neighbors(passes, :ropes(1))
    .any(setting => setting[1].ropes == 3 and ratios_of(setting) == [6.0, 2.0])
  expect is_left == (notch_mm == 60)
}

test "a leap may make the rope between the passes several times as heavy, or move ropes there" {
  passes: Passes = [pass_of(90, 1, 1), pass_of(90, 3, 3)]
  leaps = goal_for(passes, 100).neighbors(passes, :leap)
  expect leaps.has([pass_of(90, 1, 2), pass_of(90, 6, 3)])
  expect leaps.has([pass_of(90, 1, 2), pass_of(90, 4, 2)])
}

test "moving the drawing to a later pass is left to a leap if it thickens the rope between them" {
  passes: Passes = [pass_of(90, 3, 3), pass_of(90, 1, 1)]
  drawn_late: Passes = [pass_of(90, 1, 3), pass_of(90, 3, 1)]
  goal = goal_for(passes, 100)
  expect not goal.neighbors(passes, :ratio(each(0, 1))).has(drawn_late)
  expect goal.neighbors(passes, :leap).has(drawn_late)
}

test "a step may thicken a rope if its pass can't draw all of its own ropes" {
  var passes: Passes = [pass_of(90, 1, 1), pass_of(90, 1, 1)]
  passes[0].machine.max_ratio = 1
  expect goal_for(passes, 100).neighbors(passes, :ropes(0)).any(new => new[0].ropes == 4)
}

test "all of the drawing can move to a pass, or away from it" {
  passes: Passes = [pass_of(90, 2, 1), pass_of(90, 2, 1)]
  settings = goal_for(passes, 25).neighbors(passes, :ratio(0)).map(setting => ratios_of(setting))
  expect settings.has([4.0, 1.0]) and settings.has([1.0, 4.0])
}

test "the gentlest start draws least where the gap is narrowest" {
  passes: Passes = [fixed_pass(60, 8), fixed_pass(80, 8), fixed_pass(90, 2)]
  goal = goal_for(passes, 5)
  expect ratios_of(goal.gentlest_start(passes)) == [2.0, 5.0, 2.0]
  expect goal.starts(passes)[0] == goal.gentlest_start(passes)
}
