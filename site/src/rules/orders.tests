fn all_orders(conditions: ConditionCount) -> List<List<Size>> {
  List.filled_by(count(conditions), order => sequence(conditions, order))
}

test "four conditions give the textbook square" {
  expect all_orders(4) == [[0, 1, 3, 2], [1, 2, 0, 3], [2, 3, 1, 0], [3, 0, 2, 1]]
}

test "two conditions go both ways, and three go all six ways" {
  expect all_orders(2) == [[0, 1], [1, 0]]
  expect all_orders(3) == [[0, 1, 2], [1, 2, 0], [2, 0, 1], [2, 1, 0], [0, 2, 1], [1, 0, 2]]
}

// There are only seven sizes of study, so these tests try every one.
test "every order has each condition once, and no two orders are alike" {
  for conditions in min_conditions..=max_conditions {
    orders = all_orders(conditions)
    expect Set.of(orders).size == orders.size
    for order in orders {
      expect order.sorted() == List.filled_by(conditions, it => it)
    }
  }
}

test "each condition falls on each night equally often" {
  for conditions in min_conditions..=max_conditions {
    orders = all_orders(conditions)
    for night in 0..conditions {
      for condition in 0..conditions {
        expect orders.count(order => order[night] == condition) * conditions == orders.size
      }
    }
  }
}

test "each condition comes straight after each other one equally often" {
  for conditions in min_conditions..=max_conditions {
    orders = all_orders(conditions)
    var follows = Map<(Size, Size), Int>()
    for order in orders {
      for night in 1..conditions {
        follows.get_or_insert((order[night - 1], order[night]), 0) += 1
      }
    }

    expect follows.size == conditions * (conditions - 1)
    expect follows.all((_, times) => times * conditions == orders.size)
  }
}
