// Where a player has got to, in as little as brings it all back. The verdicts, the heaps and the
// score are worked out again from the order number, so they can't disagree with what's kept.
import json { Json }
import ./catalogue { designs }
import ./evening { Order }
import ./round { deal }

// The next piece is in hand with this many bars, or the last one to be let go is still on show.
pub type Place = in_hand(bars: Size) | verdict | receipt

// `releases` has how many bars were in each piece that's been let go.
pub data Bookmark { order: Order, releases: List<Size>, place: Place }
pub Bookmark is Json { is_saved = true }

// No piece has more bars than the partner brings, and the place is one that those releases lead to.
pub spec fn Bookmark.could_be_played(self) -> Bool {
  @releases.size <= designs.size
    and (every piece, bars in @releases { bars <= deal(@order, piece).assembly.braces.size })
    and match @place {
      :in_hand(bars) =>
        @releases.size < designs.size and bars <= deal(@order, @releases.size).assembly.braces.size
      :verdict => @releases.size > 0
      :receipt => @releases.size == designs.size
    }
}

// It's the same evening, with the same order and the same releases so far, and it has gone further.
pub fn Bookmark.is_later_than(self, other: Bookmark) -> Bool {
  if @order != other.order or @releases.size < other.releases.size { return false }
  if @releases[..other.releases.size] != other.releases { return false }
  @releases.size > other.releases.size or steps_on(@place) > steps_on(other.place)
}

// How far a place is from the last verdict.
fn steps_on(place: Place) -> Int {
  match place {
    :verdict => 0
    :receipt => 1
    :in_hand(bars) => 1 + Int(bars)
  }
}
