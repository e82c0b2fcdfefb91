expect for_race(0).title == "THE WEDDING SPEECH"
expect for_race(all.size).title == for_race(0).title

// With at most one obstacle on a level, a tingle can always go round it.
test "each side has one obstacle, between the foot and the hip, on a level of its own" {
  places = all[each(0..all.size)].obstacles.map(obstacle => obstacle.at)
  expect places.size == 4
  expect Set.of(places.map(place => place.side)).size == 4
  expect Set.of(places.map(place => place.level)).size == 4
  expect places.all(place => leg.heel.level < place.level < leg.hip)
}
