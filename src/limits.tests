fn took(removed: Foliage, crown_before: Foliage) -> Pruning { Pruning { crown_before, removed } }

test "a plan may land exactly on the limit, and not a hundredth past it" {
  expect not check_limit([], 1000, 250, 25).is_over()

  check = check_limit([], 1000, 250.01, 25)
  expect check.is_over() and check.excess == 0.01
  expect check.share == 25.01 and check.excess_share() == 0.01
}

test "a mild plan is over the limit on top of earlier cuts" {
  check = check_limit([took(200, 1000), took(150, 800)], 650, 65, 40)
  expect check == LimitCheck {
    limit: 40,
    earlier: 350,
    total: 415,
    baseline: 1000,
    share: 41.5,
    allowed: 400,
    excess: 15,
  }

  expect check.excess_share() == 1.5
}

test "regrowth doesn't dilute the earlier cuts" {
  check = check_limit([took(30, 100)], 500, 20, 40)
  expect check.baseline == 100 and check.excess == 10
}

test "foliage that has died since doesn't dilute the new cuts" {
  check = check_limit([took(10, 1000)], 90, 45, 40)
  expect check.baseline == 100 and check.excess == 15
}

test "a bare tree and a limit of 0 are no special cases" {
  expect check_limit([], 0, 0, 25).share == 0
  expect check_limit([took(100, 100)], 0, 0, 25).excess == 75
  expect not check_limit([], 100, 0, 0).is_over()
  expect check_limit([], 100, 0.01, 0).is_over()
}

test "a total too large to count is an error" {
  expect check_limit([], max_foliage, max_foliage, 100).share == 100
  expect check_limit([took(1, 1)], max_foliage, 0, 25) fails :too_much_foliage
}
