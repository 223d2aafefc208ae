// The colors of the notebook's charts.
import shading { Rgb }
import ../draw/coat
import ../rules/earnings { Temper }

// Each channel runs from 0 to 255.
pub fn for_delay(seconds: F64) -> Rgb {
  (coat.for_delay(F32(seconds)).to_srgb() * 255).map(amount => amount.round())
}

// The delay whose color stands for a whole kind of bear.
pub table typical_delay(temper: Temper) -> F64 {
  :quick    => 1.5
  :middling => 4.7
  :patient  => 8.0
}
