const plan = HopperPlan { column: 2, min_kg: 5000, max_kg: 12_000 }

fn at_level(level_kg: Size) -> Hopper { Hopper { plan, level_kg } }

test "a hopper is low below its minimum, and has room up to its maximum" {
  expect at_level(4999).is_low() and not at_level(5000).is_low()
  expect at_level(9000).has_room(3000) and not at_level(9001).has_room(3000)
  expect not Hopper { plan }.is_low() and not Hopper { plan }.has_room(1)
}

test "the time that a hopper spends low or empty is counted" {
  var hopper = at_level(0)
  hopper.pass_time(10)
  hopper.fill(Load { kg: 3000, heat: 9000 }, true)
  hopper.pass_time(20)
  hopper.fill(Load { kg: 3000, heat: 9000 }, true)
  hopper.pass_time(40)
  expect hopper.empty_s == 10 and hopper.low_s == 30 and hopper.level_kg == 6000
}

test "feed quality is weighted by kilograms" {
  var quality = FeedQuality {}
  expect quality.mean_heat() is none and quality.heat_deviation() is none
  expect quality.on_target_percent() is none

  quality.add(Load { kg: 4000, heat: 10_000 }, true)
  quality.add(Load { kg: 1000, heat: 5000 }, false)
  expect quality.mean_heat() == 9000 and quality.heat_deviation() == 2000
  expect quality.on_target_percent() == 80
}
