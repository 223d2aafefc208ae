import test_tabs
import ../helpers/looking { Viewer, is_white }
import ../helpers/reading { row }

test "an outline is closed, and holds just its crevice's ground" {
  (crevice, ground) = (each(Crevice.all), land.survey())
  strokes = around(crevice, ground)
  for stroke in strokes { expect strokes.count(next => next.from == stroke.to) == 1 }

  // A ray from inside crosses the outline an odd number of times.
  for cell, place in ground {
    at = land.center_of(cell) + vec2(0, 0.1)
    crossings = strokes.count(
      one => (one.from.y < at.y) != (one.to.y < at.y) and one.from.x + one.to.x > at.x * 2
    )
    expect (crossings % 2 == 1) == place.belongs_to(crevice)
  }
}

// The colors at the middles of a crevice's strokes, either under the magnifier or well clear of it.
fn colors_on(
  viewer: Viewer,
  crevice: Crevice,
  lens: Vec2,
  is_under: Bool,
) -> List<test_tabs.TestColor> {
  around(crevice, land.survey())
    .map(stroke => stroke.from.mix(stroke.to, 0.5))
    .filter(at => if is_under {
      (at - lens).length() < 44
    } else {
      (at - lens).length() > 66
    })[..12]
    .map(at => viewer.color_at(at))
}

fn is_cyan(color: test_tabs.TestColor) -> Bool { color.b > 170 and color.b > color.r + 60 }

test "a ground is outlined while it's sheltered or its sheet is open, even under the magnifier"
    with test_tabs {
  set_time_limit(12m)
  viewer = Viewer.new()
  (tab, lens) = (viewer.tab, Crevice.seam.middle)
  for target in ["None", row(:well), "Shelter", row(:seam)] { tab.click(target) }
  viewer.draw()
  expect colors_on(viewer, :well, lens, is_under: false).all(is_cyan)
  expect colors_on(viewer, :seam, lens, is_under: true).count(is_white) >= 9
  expect not colors_on(viewer, :furrow, lens, is_under: false).any(is_white)

  viewer.wait(0s)
  for target in [row(:well), "Shelter", row(:furrow)] { tab.click(target) }
  viewer.drag(Crevice.furrow.middle + vec2(48, 0), lens + vec2(48, 0))
  viewer.draw()
  expect not colors_on(viewer, :well, lens, is_under: false).any(is_cyan)
  expect colors_on(viewer, :furrow, lens, is_under: false).all(is_white)

  tab.click("Close the sheet")
  viewer.draw()
  expect not colors_on(viewer, :furrow, lens, is_under: false).any(is_white)
}

test "the dashes are gone three seconds after a row is chosen, at any pace, and the rest stays"
    with test_tabs {
  set_time_limit(12m)
  viewer = Viewer.new()
  (tab, lens) = (viewer.tab, Crevice.seam.middle)
  for target in ["None", each("Pause", "Hurry"), row(:seam), "Close the sheet"] {
    tab.click(target)
  }

  viewer.draw()
  bare = colors_on(viewer, :seam, lens, is_under: true)
  for _ in 0..2 {
    tab.click(row(:seam))
    viewer.wait(500ms)
    viewer.draw()
    expect colors_on(viewer, :seam, lens, is_under: true).count(is_white) >= 9
    viewer.wait(1.5s)
    viewer.draw()
    expect colors_on(viewer, :seam, lens, is_under: true) == bare
    beyond = around(:seam, land.survey()).filter(stroke => (stroke.from - lens).length() > 51)
    expect beyond.size >= 3 and beyond.all(stroke => is_white(viewer.color_at(stroke.from)))
  }
}
