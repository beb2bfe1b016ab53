// What a coordinator decides about a study, before anyone joins it.
import json { Json }
import ./orders

pub const max_rest = 365
pub const max_places = 100

pub type StudyId = distinct Int

// The number of nights at home that have to lie between a lab night and the next or the last one.
pub type Rest = Int where 0 <= it <= max_rest, "Give a whole number from 0 to 365."

pub type Places = Int where 1 <= it <= max_places, "Give a whole number from 1 to 100."

pub data Study { title: Text, conditions: List<Text>, rest: Rest, places_per_order: Places }
  where orders.min_conditions <= conditions.size <= orders.max_conditions

pub Study is Json

// A volunteer sleeps one night under each condition.
pub fn Study.night_count(self) -> orders.ConditionCount { @conditions.size }

pub fn Study.order_count(self) -> Size {
  // Only the whole set of orders is balanced.
  claim result == orders.count(@conditions.size)

  orders.count(@night_count())
}

pub fn Study.place_count(self) -> Int { @order_count() * @places_per_order }

// Returns an order's conditions, as positions in `conditions`.
pub fn Study.sequence(self, order: Size) -> List<Size> { orders.sequence(@night_count(), order) }
