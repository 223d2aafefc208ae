// The color that shows a bear's delay, in the picture and in the charts beside it.
import shading { Rgb, saturate, srgb }

const quick = srgb(0xff8a2b)
const middling = srgb(0xf78fb8)
const patient = srgb(0x5cb4ff)

pub fn for_delay(seconds: F32) -> Rgb {
  quick.mix(middling, saturate((seconds - 2) / 2.7)).mix(patient, saturate((seconds - 4.7) / 2.5))
}
