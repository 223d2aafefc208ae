import test_tabs { wait }
import ../helpers/looking { Viewer, is_brown, is_green, looking_at }
import ../helpers/reading { row }

test "a timer's puffs cover all of its ground, and are seen nowhere else" {
  (crevice, ground) = (each(Crevice.all), land.survey())
  puffs = over_ground(:soak, crevice, ground)
  for cell, place in map_of(ground) {
    is_seen = puffs.any(puff => {
      place & puff.falls_on != 0 and (puff.at - land.center_of(cell)).length() < puff.radius * 0.65
    })

    expect is_seen == ground[cell].belongs_to(crevice)
  }
}

// Neither brown moss nor green has much blue, and mist has.
fn haze(viewer: Viewer, at: Vec2) -> Int { viewer.colors_within(at, 8).sum(color => color.b) / 80 }

const in_nick = vec2(-46, -30)
const in_furrow = vec2(-46, 22)

test "each timer's water is seen to fall, on its own ground" with test_tabs {
  set_time_limit(12m)
  viewer = looking_at(:nick)
  viewer.tab.click("Shelter")
  viewer.tab.type("Spritz every", "24 s")
  viewer.tab.click(row(:well))
  viewer.draw()
  (nick, furrow) = (haze(viewer, in_nick), haze(viewer, in_furrow))

  // These pictures are from half a second into the spritz, and then late in the soak.
  for time in [23.5s, 9.5s] {
    viewer.wait(time)
    viewer.draw()
    expect haze(viewer, in_nick) > nick + 20 and haze(viewer, in_furrow) == furrow
  }
}

test "a habit's mist isn't seen to fall on sheltered ground" with test_tabs {
  set_time_limit(12m)
  viewer = Viewer.new()
  for target in [row(:nick), "Shelter", row(:well)] { viewer.tab.click(target) }
  viewer.draw()
  (nick, furrow) = (haze(viewer, in_nick), haze(viewer, in_furrow))
  viewer.wait(11s)
  viewer.draw()
  expect haze(viewer, in_nick) == nick and haze(viewer, in_furrow) > furrow + 20
}

test "a blot puts a bead on each wet cell of its ground, and clears a cloud from there alone" {
  ground = land.survey()
  puff = Pour { kind: :mist, at: Crevice.seam.middle.mix(Crevice.scratch.middle, 0.5) }
  var water = Film.new(), splashes: List<Splash> = [Splash.new(puff)]
  blot(edit splashes, :well, water, ground)
  expect splashes == [Splash.new(puff, kept_off: [:well])]

  puff.wet(edit water)
  blot(edit splashes, :seam, water, ground)
  expect splashes[0] == Splash.new(puff, kept_off: [:well, :seam]) and splashes.size > 50
  for cell, place in ground {
    expect splashes[1..].any(bead => land.cell_at(bead.at) == cell)
      == (place.belongs_to(:seam) and water.moisture(cell) == :wet)
  }
}

test "blotted water is seen to go within half a second, and the leaves brown later" with test_tabs {
  set_time_limit(12m)
  viewer = looking_at(:nick)
  viewer.drag(Crevice.nick.middle + vec2(48, 0), Crevice.well.middle + vec2(48, 0))
  viewer.touch(in_nick)
  viewer.wait(3s)
  viewer.draw()
  wet = haze(viewer, in_nick)

  viewer.tab.click("Blot")
  wait(250ms)
  going = haze(viewer, in_nick)
  wait(250ms)
  gone = haze(viewer, in_nick)
  expect going > wet + 5 and gone < wet - 3 and is_green(viewer.color_around(in_nick))

  viewer.wait(6s)
  viewer.draw()
  expect is_brown(viewer.color_around(in_nick))
}
