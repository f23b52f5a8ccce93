// Works out a sum from parts that were added up in any order.
//
// A sum is defined as adding each pixel in turn to an F64, and rounding that to an F32. Adding in
// another order rounds differently, but by a bounded amount, which is far below an F32's precision.
// So it nearly always shows what the defined sum is, and it's known when it doesn't.

// A run of pixels: how many there are, their sum in some order, and that of their absolute values.
pub data Part { count: Size, sum: F64, magnitude: F64 }

// Covers the rounding in the bounds themselves, and a `magnitude` that's a few millionths short.
const margin = 1.001

// Returns the sum of the parts' pixels, or none if only adding them in order can tell.
pub fn settle(parts: [Part]) -> F32? {
  var sum = 0.0, error = 0.0
  for part in parts {
    // Adding in order rounds once a pixel, and adding the part's sum here rounds once more. The
    // part's own sum has rounded once a pixel too, but at a smaller size.
    largest = sum.abs() + error + part.magnitude
    error += F64(part.count + 1) * rounding_up_to(largest)
    error += F64(part.count) * rounding_up_to(part.magnitude)
    sum += part.sum
  }

  // F32s can't overflow an F64, so this takes an infinity or a NaN, which acts alike in any order.
  if not sum.is_finite() { return F32(sum) }

  (low, high) = (F32(sum - error * margin), F32(sum + error * margin))
  if low.bits() == high.bits() { low } else { none }
}

// The most that an addition can be off by, if its result is no larger than `size`.
fn rounding_up_to(size: F64) -> F64 {
  power_of_two = F64.from_bits((size * margin).bits() & F64.infinity().bits())
  power_of_two * F64.epsilon() / 2.0
}
