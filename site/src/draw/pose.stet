// How a bear looks at one instant, worked out from its stage of life.
import shading { Rgb, Vec2, mix, random, saturate, smoothstep }
import ../rules/bear { Bear }
import ../rules/life { Life }
import ./coat

// These run from 0 to 1: `out` from curled to stretched, `waited` through the bear's delay,
// `fullness` through its reserves, and `faded` from its death until it's gone. `gait` is the angle
// that the legs have reached in their cycle.
pub data Pose {
  at: Vec2,
  heading: F32,
  size: F32,
  gait: F32,
  out: F32,
  waited: F32,
  fullness: F32,
  faded: F32,
  color: Rgb,
  is_egg: Bool,
  is_dead: Bool,
  is_followed: Bool,
}

// `progress` is how far time has gone from the last tick toward the next.
pub fn Pose.new(bear: Bear, progress: F32, is_followed: Bool = false) -> Pose {
  (body, state) = (bear.body, bear.life)
  ticks = F32(state.ticks) + progress
  is_waiting = state.stage == :dormant and state.ticks > 0
  grown = if bear.generation == 0 { 1 } else { saturate(F32(state.age) / 150) }
  paddling = (F32(state.age) + (if state.stage == :active { progress } else { 0 })) * 0.3
  Pose {
    at: body.place_at(progress),
    heading: mix(body.last_heading, body.heading, progress),
    size: mix(0.62, 1, grown) * mix(1, 1.22, random(bear.id)),
    gait: (body.distance_crawled - (body.at - body.came_from).length() * (1 - progress)) * 5
      + paddling,
    out: stretch(state, ticks),
    waited: if is_waiting { ticks / F32(state.delay) } else { 0 },
    fullness: F32(state.energy) / F32(life.full),
    faded: if state.is_dead() { saturate(ticks / F32(life.fading_time)) } else { 0 },
    color: coat.for_delay(F32(state.delay) / F32(life.ticks_per_second)),
    is_egg: state.is_egg(),
    is_dead: state.is_dead(),
    is_followed,
  }
}

fn stretch(state: Life, ticks: F32) -> F32 {
  reached = smoothstep(0, F32(life.waking_time), F32(state.ticks_stretched))
  match state.stage {
    :dormant => 0
    :waking => smoothstep(0, F32(life.waking_time), ticks)
    :active => 1
    :curling => reached * smoothstep(F32(life.curling_time), 0, ticks)
    :dried | :spent => reached * (1 - smoothstep(0, 20, ticks) * 0.3)
  }
}
