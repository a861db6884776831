part of counts

proof fn limbs_are_pairs_of_digits(limbs: [u64], planes: [List<u32>], state: Int) {
  require every at, limb in limbs {
    limb == digit_at(planes, 2 * at, state) + 0x1_0000_0000 * digit_at(planes, 2 * at + 1, state)
  }

  claim big.limbs_value(limbs) == low_value(planes, 2 * limbs.size, state)

  if limbs.size > 0 {
    last = limbs.size - 1
    limbs_are_pairs_of_digits(limbs[..last], planes, state)
    big.value_after_push(limbs[..last], limbs[last])
  }
}

pub proof fn total_gains_a_place(table: Counts, place: Int, digits: [u64], states: [Int]) {
  require place >= 0, table.has_digits(place, digits)
  claim table.total(place + 1, states)
    == table.total(place, states)
      + big.place_value(place) * states.sum(state => word_at(digits, state))

  if states.size > 0 {
    total_gains_a_place(table, place, digits, states[..states.size - 1])
  }
}

// What the first few of our digits add to one place of a long multiplication.
spec fn digit_products(ours: Counts, theirs: Counts, digits: Int, place: Int, state: Int) -> Int {
  claim result >= 0
  claim if digits <= place - theirs.planes.size + 1 { result == 0 }

  if digits <= 0 { return 0 }
  last = digits - 1
  digit_products(ours, theirs, last, place, state)
    + digit_at(ours.planes, last, state) * digit_at(theirs.planes, place - last, state)
}

// What they add to its lowest places.
spec fn low_product(ours: Counts, theirs: Counts, digits: Int, places: Int, state: Int) -> Int {
  claim if digits <= 0 { result == 0 }

  if places <= 0 { return 0 }
  low_product(ours, theirs, digits, places - 1, state)
    + big.place_value(places - 1) * digit_products(ours, theirs, digits, places - 1, state)
}

proof fn one_more_digit(ours: Counts, theirs: Counts, digits: Int, places: Int, state: Int) {
  require digits >= 0
  claim low_product(ours, theirs, digits + 1, places, state)
    == low_product(ours, theirs, digits, places, state)
      + big.place_value(digits) * digit_at(ours.planes, digits, state)
        * low_value(theirs.planes, places - digits, state)

  if places > 0 {
    one_more_digit(ours, theirs, digits, places - 1, state)
    if places > digits { big.place_value_of_sum(digits, places - 1 - digits) }
  }
}

proof fn high_places_are_zero(table: Counts, places: Int, state: Int) {
  require places >= table.planes.size
  claim low_value(table.planes, places, state) == table.value(state)

  if places > table.planes.size { high_places_are_zero(table, places - 1, state) }
}

proof fn low_product_is_whole(ours: Counts, theirs: Counts, digits: Int, places: Int, state: Int) {
  require places >= digits + theirs.planes.size - 1
  claim low_product(ours, theirs, digits, places, state)
    == low_value(ours.planes, digits, state) * theirs.value(state)

  if digits > 0 {
    low_product_is_whole(ours, theirs, digits - 1, places, state)
    one_more_digit(ours, theirs, digits - 1, places, state)
    high_places_are_zero(theirs, places - digits + 1, state)
  }
}

proof fn product_splits(ours: Counts, theirs: Counts, places: Int, state: Int) {
  require 0 <= places <= ours.planes.size + theirs.planes.size - 1
  claim ours.high_product(theirs, 0, state)
    == low_product(ours, theirs, ours.planes.size, places, state)
      + big.place_value(places) * ours.high_product(theirs, places, state)

  if places > 0 { product_splits(ours, theirs, places - 1, state) }
}

pub proof fn long_multiplication(ours: Counts, theirs: Counts, state: Int) {
  claim ours.high_product(theirs, 0, state) == ours.value(state) * theirs.value(state)

  places = ours.planes.size + theirs.planes.size - 1
  if places >= 0 {
    product_splits(ours, theirs, places, state)
    low_product_is_whole(ours, theirs, ours.planes.size, places, state)
  }
}
