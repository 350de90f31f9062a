// A link to one frame in the workshop, as the query of an address. Dealing brings the frame and its
// bars back from the order and the piece.
import url { Param }
import ./catalogue { designs }
import ./evening { Order }
import ./furniture { Aids }
import ./workshop { Way }

// `piece` counts from 0 here, and from 1 in the address.
pub data Link { order: Order, piece: Size, aids: Aids, way: Way } where piece < designs.size

// With the piece's usual aids, and Hold.
pub fn Link.usual(order: Order, piece: Size) -> Link {
  require piece < designs.size

  Link { order, piece, aids: designs[piece].aids, way: :hold }
}

pub fn Link.query(self) -> Text {
  claim Link.from_query(result) == self

  url.build_query([
    Param { name: "practice", value: "{@order}" },
    Param { name: "piece", value: "{@piece + 1}" },
    Param { name: "aids", value: "{Int(@aids) + 1}" },
    Param { name: "way", value: if @way == :bar_by_bar { "bars" } else { "hold" } },
  ])
}

// It's none unless the query names a frame. The aids and the way can be left out.
pub fn Link.from_query(query: Str) -> Link? {
  claim (result is not none)
    == (url.find_param(query, "practice")?.to_int() is some(1..=99_999)
      and url.find_param(query, "piece")?.to_int() is some(1..=7))

  order = try Order.of(try url.find_param(query, "practice")?.to_int())
  piece = try position_in(query, "piece", designs.size)
  aids = position_in(query, "aids", Aids.all.size).map(at => Aids.all[at]) else designs[piece].aids
  way: Way = if url.find_param(query, "way") == "bars" { :bar_by_bar } else { :hold }
  Link { order, piece, aids, way }
}

// Reads a part that runs from 1 to `count`, and counts it from 0.
fn position_in(query: Str, name: Str, count: Size) -> Size? {
  number = try url.find_param(query, name)?.to_int()
  if 1 <= number <= count { number - 1 } else { none }
}
