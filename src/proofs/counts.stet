part of counts

proof fn limbs_are_pairs_of_digits(limbs: [u64], planes: [List<u32>], state: Int) {
  require every at, limb in limbs {
    limb == digit_at(planes, 2 * at, state) + 0x1_0000_0000 * digit_at(planes, 2 * at + 1, state)
  }

  claim big.limbs_value(limbs) == low_value(planes, 2 * limbs.size, state)

  if limbs.size > 0 {
    last = limbs.size - 1
    limbs_are_pairs_of_digits(limbs[..last], planes, state)
    big.value_after_push(limbs[..last], limbs[last])
    prove limbs[..last] + [limbs[last]] == limbs
    prove big.place_value(2 * last + 1) == 0x1_0000_0000 * big.place_value(2 * last)
    prove low_value(planes, 2 * last + 1, state)
      == low_value(planes, 2 * last, state)
        + big.place_value(2 * last) * digit_at(planes, 2 * last, state)
  }
}

proof fn low_digits_stay(planes: [List<u32>], more: [List<u32>], places: Int, state: Int) {
  require places <= planes.size <= more.size, every at, plane in planes { more[at] == plane }
  claim low_value(more, places, state) == low_value(planes, places, state)

  if places > 0 { low_digits_stay(planes, more, places - 1, state) }
}

proof fn carried(place: Int, digit: Int, carry_out: Int, sum: Int, carry_in: Int) {
  require place >= 0, digit + 0x1_0000_0000 * carry_out == sum + carry_in
  claim big.place_value(place) * digit + big.place_value(place + 1) * carry_out
    == big.place_value(place) * sum + big.place_value(place) * carry_in
}

pub proof fn total_gains_a_place(table: Counts, place: Int, digits: [u64], states: [Int]) {
  require place >= 0, table.has_digits(place, digits)
  claim table.total(place + 1, states)
    == table.total(place, states)
      + big.place_value(place) * states.sum(state => word_at(digits, state))

  if states.size > 0 {
    last = states[states.size - 1]
    total_gains_a_place(table, place, digits, states[..states.size - 1])
    prove word_at(digits, last) == digit_at(table.planes, place, last)
  }
}
