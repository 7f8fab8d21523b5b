// The lemmas that the proofs in sizes.stet use. None of this is compiled.

part of sizes

import ../model/ends
import ../model/orders { Order, is_real_size }
import ../model/rational { Rational }
import ../model/shims { is_real }
import ./fraction { Fraction }
import ./interval { Interval, values }

// If the sizes needed step down to `smallest` and span the nominal ones, their shims will do. And
// they're all real if the smallest is.
proof fn spaced_shims_do(order: Order, smallest: Rational, sizes: [Fraction], ordered: [Interval]) {
  spec largest = smallest.add(order.step().mul(rational.whole(sizes.size - 1)))

  require order.is_valid(), order.needs(sizes.size), ordered.size == sizes.size
  require order.nominal().start.is_at_most(largest), smallest.is_at_most(order.nominal().end)
  require every i, size in sizes { size.value() == orders.size_at(largest, order.step(), i) }
  require every i, size in sizes {
    ordered[i].value() == ends.around(size.value(), order.tolerance)
  }

  claim order.can_use(values(ordered)) and every shim in ordered { shim.value().is_forward() }
  claim if is_real_size(smallest, order.tolerance) {
    every shim in ordered { is_real(shim.value()) }
  }

  numbers = sizes.map(size => size.value())
  orders.fewest_sizes_span(order.nominal(), order.step(), sizes.size)
  orders.stepped_sizes_are_spaced(numbers, order.nominal(), order.step(), smallest, sizes.size)
  orders.spaced_sizes_do(order, numbers, values(ordered))

  if is_real_size(smallest, order.tolerance) {
    prove every i in 0..sizes.size { is_real(ordered[i].value()) } by {
      orders.a_real_size_has_a_real_shim(numbers[i], order.tolerance)
    }
  }
}
