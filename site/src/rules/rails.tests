test "the rails run straight between trestles" {
  rails = Rails([0, 10, -10, 0, 0, 0, 20, 60], [10, 50, 50, 50, 50, 50, 100, 280])
  expect rails.height_at(25) == 25_000 and rails.gap_at(25) == 200_000
  expect rails.height_at(175) == -50_000 and rails.gap_at(175) == 500_000
  expect rails.height_at(699) == 596_000 and rails.gap_at(699) == 2_782_000
  expect rails.height_at(700) == 600_000 and rails.gap_at(700) == 2_800_000
}
