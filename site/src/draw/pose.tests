import ../rules/bear { Body }
import ../rules/life { Moisture }

fn pose_after(wet_ticks: Int, then: [Moisture] = []) -> Pose {
  var one = Bear { id: 0, life: Life.new(40, 11, age: 1), body: Body.new(shading.vec2(1, 2), 0) }
  for _ in 0..wet_ticks { one.life.tick(:wet) }
  for moisture in then { one.life.tick(moisture) }
  Pose.new(one, 0)
}

test "a bear stays curled while it soaks, stretches as it wakes, and curls again" {
  expect (pose_after(10).soaked, pose_after(10).out) == (0.25, 0)
  expect (pose_after(45).soaked, pose_after(45).out) == (0, 0.5)
  expect pose_after(60).out == 1
  expect pose_after(60, [:thin, :dry, :dry, :dry, :dry, :dry]).out == 0.5
}

test "the dead fade" { expect pose_after(60, [Moisture.dry; 26]).faded == 0.5 }

test "a bear that has to curl as it wakes curls from as far as it had stretched" {
  expect pose_after(42).out < 0.2
  expect pose_after(42, [:thin]).out < 0.3
}
