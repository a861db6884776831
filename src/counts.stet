// A table of exact counts, with one for each state of the sweep. There can be millions, so they're
// stored as planes of 32-bit digits and not as separate big numbers.
import big

pub const digit_bits = 32

// Plane k holds digit k of every count, starting with the lowest.
pub type Counts { pub readonly size: Size, planes: List<List<u32>> }

pub fn Counts.ones(size: Size) -> Counts { Counts { size, planes: [List.filled(size, u32(1))] } }

pub fn Counts.get(self, state: Int) -> big.Nat {
  var limbs = List.filled(@planes.size.ceil_div(2), u64(0))
  for k, plane in @planes { limbs[k / 2] |= u64(plane[state]) << (k % 2 * digit_bits) }
  big.Nat.from_limbs(limbs)
}

// Returns a table of `size` counts, each of which is a sum of fewer than 2^32 of these. `add_up`
// replaces a list of numbers with those sums. It's given one plane at a time, so that it works on
// machine words and never has to carry.
pub fn Counts.summed(self, size: Size, add_up: fn(edit List<u64>)) -> Counts {
  var planes = List<List<u32>>(), carries = List.filled(size, u32(0)), values = List<u64>()
  for plane in @planes {
    values.clear()
    for digit in plane { values.push(digit) }
    add_up(edit values)

    var digits = List.filled(size, u32(0))
    for state in 0..size {
      sum = values[state] + carries[state]
      digits[state] = u32.wrap(sum)
      carries[state] = u32(sum >> digit_bits)
    }

    planes.push(digits)
  }

  if carries.any(carry => carry != 0) { planes.push(carries) }
  Counts { size, planes }
}

// How many places a long multiplication of these counts by the other table's has.
pub fn Counts.product_places(self, other: Counts) -> Int { @planes.size + other.planes.size - 1 }

// For each state, works out one place of that multiplication, without carrying.
pub fn Counts.products_at(self, place: Int, other: Counts, edit products: List<i128>) {
  require other.size == @size

  products.clear()
  products.grow_to(@size, 0)
  for k in max(0, place - other.planes.size + 1)..min(place + 1, @planes.size) {
    ours = @planes[k]
    theirs = other.planes[place - k]
    for state in 0..@size { products[state] += u64(ours[state]) * u64(theirs[state]) }
  }
}
