// The color that shows a bear's delay, in the picture and in the charts beside it.
import shading { Rgb, saturate, srgb }
import ../rules/life

// Quick risers are orange, patient sleepers are blue, and those between are pink.
pub fn for_delay(seconds: F32) -> Rgb {
  patience = seconds * F32(life.ticks_per_second) / F32(life.longest_delay)
  srgb(0xff8a2b)
    .mix(srgb(0xf78fb8), saturate((patience - 0.2) / 0.27))
    .mix(srgb(0x5cb4ff), saturate((patience - 0.47) / 0.25))
}
