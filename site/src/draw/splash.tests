import test_tabs { css }
import ../looking { Viewer }

test "a timer's puffs cover all of its ground, and are seen nowhere else" {
  (crevice, ground) = (each(Crevice.all), land.survey())
  puffs = over_ground(:mist, crevice, ground)
  for cell, place in map_of(ground) {
    is_seen = puffs.any(puff => {
      place & puff.falls_on != 0 and (puff.at - land.center_of(cell)).length() < puff.radius * 0.65
    })

    expect is_seen == ground[cell].belongs_to(crevice)
  }
}

// Neither brown moss nor green has much blue, and mist has.
fn haze(viewer: Viewer, at: Vec2) -> Int { viewer.colors_within(at, 8).sum(color => color.b) / 80 }

const in_nick = vec2(-46, -30)
const in_furrow = vec2(-46, 22)

test "each timer's water is seen to fall, on its own ground" with test_tabs {
  set_time_limit(12m)
  viewer = Viewer.new()
  for target in ["None", css("#row-nick"), "Shelter"] { viewer.tab.click(target) }
  viewer.tab.type("Spritz every", "24 s")
  viewer.tab.click(css("#row-well"))
  viewer.draw()
  (nick, furrow) = (haze(viewer, in_nick), haze(viewer, in_furrow))

  // These pictures are from half a second into the spritz, and then late in the soak.
  for time in [23.5s, 9.5s] {
    viewer.wait(time)
    viewer.draw()
    expect haze(viewer, in_nick) > nick + 20 and haze(viewer, in_furrow) == furrow
  }
}

test "a habit's mist isn't seen to fall on sheltered ground" with test_tabs {
  set_time_limit(12m)
  viewer = Viewer.new()
  for target in [css("#row-nick"), "Shelter", css("#row-well")] { viewer.tab.click(target) }
  viewer.draw()
  (nick, furrow) = (haze(viewer, in_nick), haze(viewer, in_furrow))
  viewer.wait(11s)
  viewer.draw()
  expect haze(viewer, in_nick) == nick and haze(viewer, in_furrow) > furrow + 20
}
