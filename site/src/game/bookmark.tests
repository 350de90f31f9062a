test "the receipt is later than the last verdict, which is later than the last piece in hand" {
  moments = [
    Bookmark { order: 1, releases: [1; 6], place: :in_hand(3) },
    Bookmark { order: 1, releases: [1; 7], place: :verdict },
    Bookmark { order: 1, releases: [1; 7], place: :receipt },
  ]
  (own, kept) = (each(0..3), each(0..3))
  expect moments[kept].is_later_than(moments[own]) == (kept > own)
}
