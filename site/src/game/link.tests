test "a link has its four parts in order, counting from 1, and reads back" {
  (link, query) = each(
    (
      Link { order: 3, piece: 4, aids: :everything, way: :hold },
      "practice=3&piece=5&aids=1&way=hold",
    ),
    (
      Link { order: 1, piece: 0, aids: :wobble, way: :bar_by_bar },
      "practice=1&piece=1&aids=2&way=bars",
    ),
    (
      Link { order: 20, piece: 1, aids: :count, way: :bar_by_bar },
      "practice=20&piece=2&aids=3&way=bars",
    ),
    (
      Link { order: 99_999, piece: 6, aids: :unaided, way: :hold },
      "practice=99999&piece=7&aids=4&way=hold",
    ),
  )
  expect link.query() == query and Link.from_query(query) == link
}

test "aids that are missing or unreadable are the piece's usual ones" {
  part = each("", "&aids", "&aids=0", "&aids=5", "&aids=-1", "&aids=all", "&aids=1.5")
  (piece, aids) = each((0, Aids.everything), (1, Aids.wobble), (5, Aids.count), (6, Aids.unaided))
  expect Link.from_query("practice=8&piece={piece + 1}{part}&way=bars")
    == Link { order: 8, piece, aids, way: :bar_by_bar }
}

test "a way that's missing or unreadable is Hold, and other parts don't matter" {
  way = each("", "&way=", "&way=bar", "&way=bar_by_bar", "&way=%FF")
  expect Link.from_query("from=chat&aids=4&piece=1{way}&order=2&practice=8")
    == Link { order: 8, piece: 0, aids: :unaided, way: :hold }
}

test "an order or a piece that's missing or out of range names no frame" {
  bad = each("", "0", "-1", "abc", "1x", "1.0", "100000", "-9223372036854775808", "9".repeat(30))
  query = each("practice={bad}&piece=1", "practice=1&piece={bad}")
  expect Link.from_query(query) is none
}

expect Link.from_query("practice=1&piece=8") is none
expect Link.from_query("practice=1") is none
expect Link.from_query("piece=1") is none
