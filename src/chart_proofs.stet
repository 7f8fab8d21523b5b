// The lemmas that the proofs in chart.stet use. None of this is compiled.

part of chart

import ../model/covers
import ../model/orders { Order }
import ../model/rational { Rational }
import ../model/shims
import ./interval { Interval, values }

proof fn ShimChart.shows_the_stock_will_do(self, stock: [Interval]) {
  require every row in @rows { stock.has(row.shim) }
  claim @job().can_use(values(stock))

  prove every reading: Rational {
    if @job().readings().has(reading) {
      any shim in values(stock) { @job().suits(shim, reading) }
    }
  } by {
    @has_a_shim_for(reading, stock)
  }
}

proof fn ShimChart.has_a_shim_for(self, reading: Rational, stock: [Interval]) {
  require @job().readings().has(reading), every row in @rows { stock.has(row.shim) }
  claim any shim in values(stock) { @job().suits(shim, reading) }

  covers.pieces_cover(@job().readings(), pieces_of(@rows), reading)
  if pieces_of(@rows).find_where(piece => piece.has(reading)) is some(at) {
    prove @job().suits(@rows[at].shim.value(), reading)
    prove values(stock).has(@rows[at].shim.value())
  }
}

proof fn ShimChart.takes_the_longest_pieces(self, stock: [Interval]) {
  require every row in @rows { stock.has(row.shim) }
  require every shim in stock { shim.value().is_forward() }
  require covers.are_longest_pieces(
    pieces_of(@rows),
    @job().reaches(values(stock)),
    @job().readings(),
  )
  claim @is_fewest_of(stock)

  prove every others: List<Interval> {
    if (every shim in others { stock.has(shim) }) and @job().can_use(values(others)) {
      @rows.size <= others.size
    }
  } by {
    shims.no_fewer_would_do(@job(), values(stock), pieces_of(@rows), values(others))
  }
}

proof fn ShimChart.uses_every_size(self, order: Order, ordered: List<Interval>) {
  require order.is_valid(), order.job == @job(), order.can_use(values(ordered))
  require order.needs(ordered.size), @is_fewest_of(ordered)
  claim @rows.size == ordered.size and every row in @rows { order.allows(row.shim.value()) }
  claim every row in @rows { ordered.has(row.shim) }

  unfold @is_fewest_of(ordered)
  prove @rows.size <= ordered.size
  prove every row in @rows { order.allows(row.shim.value()) }
  used = @rows.map(row => row.shim)
  @shows_the_stock_will_do(used)
  orders.fewer_sizes_fail(order, values(used))
  orders.needed_is_the_least(order, ordered.size, @rows.size)
}
