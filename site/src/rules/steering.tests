import ./sheep { Birth }

test "two dogs never send a ewe toward the harder one, or faster than he would alone" (
  place: Point,
  one: Threat,
  other: Threat,
) {
  ewe = Sheep(Birth { farm: :red, patch: place }, place)
  by_both = fleeing_both(ewe, one, other)
  expect by_both == fleeing_both(ewe, other, one)

  // A dog on her very spot pushes her no way at all.
  harder = [one, other].max_by(threat => (threat.at != place, threat.pressure)) else return
  alone = fleeing(ewe, harder)
  expect by_both.dot(alone) > -1e-9 and by_both.length() < alone.length() + 1e-9
}
