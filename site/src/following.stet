// Which scrap the visitor follows. The mark is on the scrap itself, so it goes wherever that moves
// in the stock's list, and ends when the scrap lands or is freed.
import shading { Vec2 }
import ./scraps { Scrap }

const picking_distance = 8

// What the visitor asks to follow: the scrap that's nearest to a place, or each in turn.
pub type Pick = nearest(Vec2) | next | nothing

// The index of the scrap that's picked, if any is.
pub fn Pick.index_in(self, scraps: [Scrap]) -> Size? {
  match self {
    :nearest(place) => nearest_to(place, scraps)
    :next => next_in_turn(scraps)
    :nothing => none
  }
}

// Gives none if no scrap is near.
fn nearest_to(place: Vec2, scraps: [Scrap]) -> Size? {
  var nearest: Size? = none, least: F32 = picking_distance
  for index, scrap in scraps {
    distance = (scrap.body.at - place).length()
    if distance < least { (nearest, least) = (index, distance) }
  }

  nearest
}

// It goes backward through the list, beginning with the newest.
fn next_in_turn(scraps: [Scrap]) -> Size? {
  index = scraps.find_where(scrap => scrap.is_followed) else 0
  Size.of((if index > 0 { index } else { scraps.size }) - 1)
}
