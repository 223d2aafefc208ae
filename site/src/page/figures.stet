// How the page writes its times and gains.
import ../rules/life { ticks_per_second }

pub fn clock(ticks: Int) -> Text {
  whole = ticks / ticks_per_second
  "{whole / 60}:{(whole % 60).zero_pad(2)}"
}

pub fn seconds(ticks: Int) -> Text { (F64(ticks) / F64(ticks_per_second)).to_fixed(1) }

pub fn signed(gain: Int) -> Text { "{sign_of(gain)}{gain.abs()}" }

fn sign_of(number: Int) -> Str {
  if number > 0 { "+" } else if number < 0 { "-" } else { "" }
}

test signed {
  9  => "+9"
  0  => "0"
  -5 => "-5"
}
