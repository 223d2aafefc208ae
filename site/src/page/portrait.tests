test "the card tells a bear's story as it happens" {
  var state = Life.new(20, 7, age: 1), story: List<Text> = [doing(state)]
  for (moisture, ticks) in [(life.Moisture.wet, 15), (:wet, 5), (:wet, 10), (:dry, 1)] {
    for _ in 0..ticks { state.tick(moisture) }
    story.push(doing(state))
  }

  expect story == [
    "Curled up and dry.",
    "Wet for 1.5 s, and waiting.",
    "Waking, which cost 3 units.",
    "Too weak to curl. It must eat!",
    "Dried out, too weak to curl.",
  ]
  expect doing(Life.new(20, 10)) == "An egg, waiting for water."
}
