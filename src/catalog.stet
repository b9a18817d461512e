// All of the gardens, by the numbers that the player sees. The tour's come first, and the nursery
// grows the rest.
import ./level { Level }
import ./nursery
import ./tour

pub type GardenNumber = Int where 1 <= it <= nursery.last_number

pub fn is_in_tour(number: GardenNumber) -> Bool { number <= tour.last_number }

// Growing a garden can take a third of a second.
pub fn level_for(number: GardenNumber) -> Level {
  if is_in_tour(number) { tour.numbered(number) } else { nursery.grow(number) }
}
