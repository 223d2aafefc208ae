import ../rules/body { Body }
import ../rules/life { Moisture }

fn pose_after(wet_ticks: Int, then: [Moisture] = []) -> Pose {
  var one = Bear { id: 0, life: Life.new(40, 11, age: 1), body: Body.new(shading.vec2(1, 2), 0) }
  for _ in 0..wet_ticks { one.life.tick(:wet) }
  for moisture in then { one.life.tick(moisture) }
  Pose.new(one, 0)
}

test "a bear stays curled while it waits, stretches as it wakes, and curls again" {
  expect (pose_after(10).waited, pose_after(10).out) == (0.25, 0)
  expect (pose_after(45).waited, pose_after(45).out) == (0, 0.5)
  expect pose_after(60).out == 1
  expect pose_after(60, [:thin, :dry, :dry, :dry, :dry, :dry]).out == 0.5
}

test "the dead fade" { expect pose_after(60, [Moisture.dry; 26]).faded == 0.5 }

test "a bear that has to curl as it wakes curls from as far as it had stretched" {
  expect pose_after(42).out < 0.2
  expect pose_after(42, [:thin]).out < 0.3
}

test "whenever its film goes, a bear's outline and legs carry on from one tick to the next" {
  weather = List.filled(each(0..20), Moisture.wet)
    + List.filled(each(1, 12), Moisture.thin)
    + List.filled(30, each(Moisture.dry, Moisture.wet))
  state = Life.new(5, each(4, 11), age: each(1, 697))
  var one = Bear { id: 0, life: state, body: Body.new(shading.vec2(1, 2), 0) }
  for moisture in weather {
    (before, was_active) = (Pose.new(one, 1), one.life.stage == :active)
    one.life.tick(moisture)
    after = Pose.new(one, 0)
    expect (after.out - before.out).abs() < 0.001 and (after.faded - before.faded).abs() < 0.001

    // The legs can't know that a tick is their last, so they may have swung one tick too far.
    overshoot: F32 = if was_active and one.life.stage != :active { 0.3 } else { 0 }
    expect (after.gait - before.gait).abs() < overshoot + 0.001
  }
}
