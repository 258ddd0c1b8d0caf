// How a place on a menu is told to a person.
import json { Json }
import ./labels { Labels }
import ./layout/pages { PageId }
import ./layout/places { Place }

// Where to find a button, such as "Fruit, page 2, slot 5, in three taps".
pub data Directions { title: Text, page_number: Int, page_id: PageId, slot: Int, taps: Int }
Directions is Json { is_saved = true }

pub fn directions_to(place: Place, names: Labels) -> Directions {
  Directions {
    title: names.title(place.category),
    page_number: place.page_number,
    page_id: place.page_id,
    slot: place.slot,
    taps: place.taps,
  }
}
