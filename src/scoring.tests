import ./helpers { pass_of }

fn scored(cv_percent: F64, breaks_percent: Hundredths) -> Score {
  Score { passes: [pass_of(90, 4, 1)], cv_percent, breaks_percent }
}

test "a promising setting is under the bar and within the limit, and ties keep their order" {
  scores = [scored(9.0, 2), scored(10.0, 0), scored(7.0, 2.01), scored(9.0, 1), scored(8.0, 0)]
  expect Bar { run_cv: 10.0, check_cv: 1.0 }.promising(scores, 2)
    == [scored(8.0, 0), scored(9.0, 2), scored(9.0, 1)]
  expect Bar.open().promising(scores, 2).size == 4
}
