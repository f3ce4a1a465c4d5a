// Turns exact fractions of a cent into whole cents, without making or losing any.

// Whether `cents` is numerator / denominator, rounded either up or down.
pub spec fn is_rounded(cents: Int, numerator: Int, denominator: Int) -> Bool {
  (cents - 1) * denominator < numerator < (cents + 1) * denominator
}

// Rounds each numerator / denominator so that together they make `total`. The fractions that are
// nearest to their next cent go up, and the earlier one wins a tie.
pub fn round_to_total(total: Int, numerators: [i128], denominator: Int) -> List<Int> {
  proved require denominator > 0 and every numerator in numerators { numerator >= 0 }
  proved require is_rounded(total, numerators.sum(), denominator)
  claim result.size == numerators.size and result.sum() == total
  claim every i, cents in result { is_rounded(cents, numerators[i], denominator) }

  var rounded = List<Int>(), fractional = List<Size>()
  for i, numerator in numerators {
    invariant every j in fractional { j < i and numerators[j] % denominator > 0 }
    invariant fractional.all_distinct(j => j)

    // Only the fractional amounts lose anything by rounding down.
    invariant rounded.sum() * denominator
      <= numerators[..i].sum()
      <= (rounded.sum() + fractional.size) * denominator

    rounded.push(Int(numerator / denominator))
    if numerator % denominator > 0 { fractional.push(i) }
  }

  spare_cents = total - rounded.sum()

  // Each fraction lost less than a cent, so there are enough of them to take the spare cents.
  prove 0 <= spare_cents <= fractional.size
  fractional.sort_by(i => -(numerators[i] % denominator))
  for done, i in fractional[..spare_cents] {
    invariant rounded.size == numerators.size and rounded.sum() == total - spare_cents + done
    invariant every k in done..fractional.size {
      rounded[fractional[k]] == numerators[fractional[k]] / denominator
    }

    rounded[i] += 1
  }

  rounded
}

test round_to_total {
  0, [], 1                => []
  100, [100, 100, 100], 3 => [34, 33, 33]
  2, [4, 7, 9], 10        => [0, 1, 1]
  3, [20, 1, 1], 10       => [2, 1, 0]
  2, [20, 1, 1], 10       => [2, 0, 0]
}
