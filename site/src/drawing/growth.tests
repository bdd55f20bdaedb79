const whole = List.filled(8, true)

test "every portion has a place of its own" { expect places.sorted() == [0, 1, 2, 3, 4, 5, 6, 7] }

test "only living portions grow, with two arms each" (grows: [Bool; 8], species: Species) {
  arms = grow(build_of(species), grows, 1.0, 6)
  for portion, is_alive in grows {
    expect arms.count(arm => arm.portion == portion) == if is_alive { 2 } else { 0 }
  }
}

test "every species stays in the picture and above the ground as it unfurls" {
  for arm in grow(build_of(Species.all[each(0..40)]), whole, each(0.0, 0.3, 0.6, 1.0), 24) {
    for pose in arm.tubes.flat_map(tube => tube.curve) {
      expect pose.x.abs() < 160.0 and -255.0 < pose.y < 20.0
    }
  }
}

test "a forked arm has two tips, and any other has one" {
  expect grow(build_of(:ossea), whole, 1.0, 12).all(arm => arm.tips.size == 2)
  expect grow(build_of(:lugens), whole, 1.0, 12).all(arm => arm.tips.size == 1)
}
