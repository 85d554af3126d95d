// Pairs that arrive for an order, and the batches that they're loaded into.
must only panic explicitly

import ./terms { Pairs }

pub data Delivery { pairs: Pairs, batch_size: Pairs }

// More than this is surely a mistyped batch size, and would bury the floor in batches.
pub const max_batches_at_once = 200

pub fn Delivery.batch_count(self) -> Int { @pairs.ceil_div(@batch_size) }

// Full batches, and then one for what's left over.
pub fn Delivery.batch_sizes(self) -> List<Pairs> {
  claim result.sum() == @pairs
  claim every size in result { size <= @batch_size }
  claim every i in 0..result.size - 1 { result[i] == @batch_size }

  // The limit on a delivery goes by this count, so it has to be the number that are made.
  claim result.size == @batch_count()

  var sizes = List<Pairs>(), left: Int = @pairs
  while left > 0 {
    invariant 0 <= left and sizes.sum() + left == @pairs
    invariant left == max(0, @pairs - sizes.size * @batch_size)
    invariant (sizes.size - 1) * @batch_size < @pairs

    size = min(left, @batch_size)
    sizes.push(size)
    left -= size
  }

  sizes
}

expect Delivery { pairs: 130, batch_size: 60 }.batch_sizes() == [60, 60, 10]
expect Delivery { pairs: 120, batch_size: 60 }.batch_sizes() == [60, 60]
expect Delivery { pairs: 5, batch_size: 60 }.batch_sizes() == [5]

test "the count of batches is the number that are made" (pairs: u8, batch_size: u8) {
  delivery = Delivery { pairs: Int(pairs) + 1, batch_size: Int(batch_size) + 1 }
  expect delivery.batch_count() == delivery.batch_sizes().size
}
