// A table of exact counts, with one for each state of the sweep. There can be millions, so they're
// stored as planes of 32-bit digits and not as separate big numbers.
import big

part proofs/counts

pub const digit_bits = 32

// Treats everything beyond a list's ends as 0.
pub spec fn word_at(words: [u64], at: Int) -> Int {
  if 0 <= at < words.size { words[at] } else { 0 }
}

spec fn digit_at(planes: [List<u32>], place: Int, state: Int) -> Int {
  if 0 <= place < planes.size and 0 <= state < planes[place].size {
    planes[place][state]
  } else {
    0
  }
}

// The number that a state's lowest digits make.
spec fn low_value(planes: [List<u32>], places: Int, state: Int) -> Int {
  if places <= 0 { return 0 }
  low_value(planes, places - 1, state)
    + big.place_value(places - 1) * digit_at(planes, places - 1, state)
}

// Plane k holds digit k of every count, starting with the lowest.
pub type Counts { pub readonly size: Size, planes: List<List<u32>> }
  claim every plane in @planes { plane.size == @size }

pub fn Counts.places(self) -> Size { @planes.size }

pub spec fn Counts.value(self, state: Int) -> Int { low_value(@planes, @planes.size, state) }

// The sum of these states' counts, each with all but its lowest digits dropped.
pub spec fn Counts.total(self, places: Int, states: [Int]) -> Int {
  states.sum(state => low_value(@planes, places, state))
}

pub fn Counts.ones(size: Size) -> Counts {
  claim result.size == size and every state in 0..size { result.value(state) == 1 }

  Counts { size, planes: [List.filled(size, u32(1))] }
}

pub fn Counts.get(self, state: Int) -> big.Nat {
  require 0 <= state < @size
  claim result.value() == @value(state)

  limbs = List.filled_by(@planes.size.ceil_div(2), at => {
    high = if 2 * at + 1 < @planes.size { @planes[2 * at + 1][state] } else { 0 }
    u64(@planes[2 * at][state]) + (u64(high) << digit_bits)
  })

  proof limbs_are_pairs_of_digits(limbs, @planes, state)
  big.Nat.from_limbs(limbs)
}

// Replaces the words with one digit of each count, widened so that they can be added with no carry.
pub fn Counts.load_digits(self, place: Size, edit words: List<u64>) {
  claim @has_digits(place, words)

  words.clear()
  for digit in @planes[place] { words.push(digit) }
}

pub spec fn Counts.has_digits(self, place: Int, words: [u64]) -> Bool {
  words.size == @size
    and every state in 0..@size { words[state] == digit_at(@planes, place, state) }
}

// A table that's being added up a digit at a time, from the lowest.
pub type Totals { pub readonly size: Size, planes: List<List<u32>>, carries: List<u32> }
  claim @carries.size == @size and every plane in @planes { plane.size == @size }

pub spec fn Totals.places(self) -> Int { @planes.size }

pub spec fn Totals.value(self, state: Int) -> Int {
  low_value(@planes, @planes.size, state)
    + big.place_value(@planes.size)
      * (if 0 <= state < @carries.size { Int(@carries[state]) } else { 0 })
}

pub fn Totals.new(size: Size) -> Totals {
  claim result.size == size and result.places() == 0
  claim every state in 0..size { result.value(state) == 0 }

  Totals { size, planes: [], carries: List.filled(size, u32(0)) }
}

// Adds these at the next place. Each has to be a sum of fewer than 2^32 digits.
pub fn Totals.add_place(edit self, sums: [u64]) {
  require sums.size == @size
  claim @size == old @size and @places() == (old self).places() + 1
  claim every state in 0..@size {
    @value(state) == (old self).value(state) + big.place_value((old self).places()) * sums[state]
  }

  var digits = List.filled(@size, u32(0))
  for state in 0..@size {
    invariant every done in 0..state {
      digits[done] + 0x1_0000_0000 * @carries[done] == sums[done] + (old @carries)[done]
    }

    sum = sums[state] + @carries[state]
    digits[state] = u32.wrap(sum)
    @carries[state] = u32(sum >> digit_bits)
  }

  @planes.push(digits)
}

pub fn Totals.into_counts(take self) -> Counts {
  claim result.size == old @size
  claim every state in 0..result.size { result.value(state) == (old self).value(state) }

  var planes = take @planes
  if @carries.any(carry => carry != 0) { planes.push(take @carries) }

  Counts { size: @size, planes }
}

// How many places a long multiplication of these counts by the other table's has.
pub fn Counts.product_places(self, other: Counts) -> Int {
  claim every state in 0..@size { @high_product(other, result, state) == 0 }

  @planes.size + other.planes.size - 1
}

// One place of that multiplication, without carrying.
pub spec fn Counts.product_at(self, other: Counts, place: Int, state: Int) -> Int {
  claim result >= 0

  digit_products(self, other, @planes.size, place, state)
}

// The number that its places make, from this one up.
pub spec fn Counts.high_product(self, other: Counts, place: Int, state: Int) -> Int {
  decreases @planes.size + other.planes.size - place

  if place >= @planes.size + other.planes.size - 1 { return 0 }
  @product_at(other, place, state) + 0x1_0000_0000 * @high_product(other, place + 1, state)
}

// For each state, works out one place of that multiplication.
pub fn Counts.products_at(self, place: Size, other: Counts, edit products: List<i128>) {
  require other.size == @size
  claim products.size == @size
    and every state, product in products { product == @product_at(other, place, state) }

  products.clear()
  products.grow_to(@size, 0)
  end = min(place + 1, @planes.size)
  for k in max(0, place - other.planes.size + 1)..end {
    invariant every state, product in products {
      product == digit_products(self, other, k, place, state)
    }

    ours = @planes[k]
    theirs = other.planes[place - k]
    for state in 0..@size { products[state] += u64(ours[state]) * u64(theirs[state]) }
  }
}
