const noon = Moment.epoch() + 12h
const done = Turn.handed_in(noon - 1h)

test "there's a desk for each version" {
  expect wait_for_desk([done, :not_started, :not_started], noon) is none
  expect wait_for_desk([done, :reading(noon + 30s)], noon) == 150s
  expect wait_for_desk([done, done, :reading(noon + 30s)], noon) is none
  expect wait_for_desk([done, :reading(noon + 30s), done, :writing(noon - 20s)], noon) == 100s
}

test "a desk is freed two minutes after its look ends" {
  expect wait_for_desk([done, :writing(noon - 119s)], noon) == 1s
  expect wait_for_desk([done, each(Turn.writing(noon - 2m), :reading(noon - 2m))], noon) is none
}

test "any version may be drawn, and newer ones more often" {
  var rng = random.new(1), draws = [0; 3]
  for _ in 0..6_000 { draws[draw_exemplar(3, edit rng)] += 1 }
  expect 850 < draws[0] < 1_150 and 1_850 < draws[1] < 2_150 and 2_850 < draws[2] < 3_150
}
