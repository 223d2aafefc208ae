// How the page writes its times and gains.
import ../rules/earnings { Line }
import ../rules/life { ticks_per_second }

pub fn clock(ticks: Int) -> Text {
  whole = ticks / ticks_per_second
  "{whole / 60}:{(whole % 60).zero_pad(2)}"
}

pub fn seconds(ticks: Int) -> Text { (F64(ticks) / F64(ticks_per_second)).to_fixed(1) }

pub fn signed(gain: Int) -> Text { "{sign_of(gain)}{gain.abs()}" }

// It's rounded before it's given a sign, so that there's no -0.0.
pub fn mean_gain(line: Line) -> Text {
  if line.wakings == 0 { return "–" }
  tenths = (line.gain.abs() * 20 + line.wakings) / (line.wakings * 2)
  "{sign_of(line.gain * tenths)}{tenths / 10}.{tenths % 10}"
}

fn sign_of(number: Int) -> Str {
  if number > 0 { "+" } else if number < 0 { "-" } else { "" }
}

test signed {
  9  => "+9"
  0  => "0"
  -5 => "-5"
}

test mean_gain {
  Line {}                        => "–"
  Line { wakings: 3, gain: 38 }  => "+12.7"
  Line { wakings: 3, gain: -5 }  => "-1.7"
  Line { wakings: 20, gain: -1 } => "-0.1"
  Line { wakings: 21, gain: -1 } => "0.0"
  Line { wakings: 21, gain: 1 }  => "0.0"
}
