// Builds a study's balanced set of orders, which is a Williams design.
//
// Conditions, orders and nights are all counted from 0 here.

pub const min_conditions = 2

// Eight is as many as the page can tell apart by color, and a volunteer seldom gives more nights.
pub const max_conditions = 8

pub type ConditionCount = Int where min_conditions <= it <= max_conditions

// An odd number of conditions can only be balanced by running each order backward too.
pub fn count(conditions: ConditionCount) -> Size {
  if conditions % 2 == 0 { conditions } else { 2 * conditions }
}

// Returns the condition that an order has on one of its nights.
pub fn condition_at(conditions: ConditionCount, order: Size, night: Size) -> Size {
  require night < conditions
  claim result < conditions

  // The first order zigzags, as in 0, 1, 5, 2, 4, 3, so that each of its steps has another length.
  // The others are the same steps from each of the other starting points.
  step = if order < conditions { night } else { conditions - 1 - night }
  zigzag = if step % 2 == 1 { (step + 1) / 2 } else { conditions - step / 2 }
  (zigzag + order % conditions) % conditions
}

// Returns an order's conditions, from its first night to its last.
pub fn sequence(conditions: ConditionCount, order: Size) -> List<Size> {
  claim result.size == conditions
  claim every night in 0..conditions { result[night] == condition_at(conditions, order, night) }

  List.filled_by(conditions, night => condition_at(conditions, order, night))
}

// No order has a condition twice, so it has each one once.
pub proof fn no_condition_repeats(conditions: ConditionCount, order: Size) {
  claim every later in 0..conditions {
    every night in 0..later {
      condition_at(conditions, order, night) != condition_at(conditions, order, later)
    }
  }
}

// Each condition has an equal share of the orders on each night.
pub proof fn nights_are_balanced(conditions: ConditionCount, night: Size, condition: Size) {
  require night < conditions and condition < conditions
  claim range_list(0, count(conditions))
          .count(order => condition_at(conditions, order, night) == condition)
        * conditions
      == count(conditions) by {
    cases conditions
  }
}
