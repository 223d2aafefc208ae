// The model counts down, as a kitchen timer would.
test "the timers pour when they should, and count down to it" (settings: Settings) {
  var timers = Shelter.new(settings), soaking = 0
  var to_spritz = settings.spritz_every.map(wait => wait * 10)
  var to_soak = settings.soak_every.map(wait => wait * 10)
  for _ in 0..4000 {
    if not settings.is_on {
      expect timers.tick() is none
      continue
    }

    expect settings.spritz_every.map(wait => timers.time_until(wait)) == to_spritz
    expect settings.soak_every.map(wait => timers.time_until(wait)) == to_soak
    expect timers.soak_left() == soaking

    var expected: Kind? = none
    (to_spritz, to_soak) = (to_spritz.map(left => left - 1), to_soak.map(left => left - 1))
    soaking = max(soaking - 1, 0)
    if to_spritz == 0 {
      to_spritz = settings.spritz_every.map(wait => wait * 10)
      expected = :spritz
    }

    if to_soak == 0 {
      to_soak = settings.soak_every.map(wait => wait * 10)
      soaking = settings.soak_length * 10
    }

    if soaking > 0 { expected = :soak }
    expect timers.tick() == expected
  }
}
