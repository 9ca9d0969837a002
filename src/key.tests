fn Keys.first_six(self) -> List<Int> { List.filled_by(6, chorus => @sounding(chorus)) }

test "the tune starts where it's transposed to, and steps after every so many choruses" {
  expect Keys { transpose: -3 }.first_six() == [9, 9, 9, 9, 9, 9]
  expect Keys { step: 5 }.first_six() == [0, 5, 10, 3, 8, 1]
  expect Keys { transpose: 1, step: -1, choruses_per_key: 2 }.first_six() == [1, 1, 0, 0, 11, 11]
  expect Keys { step: 5, choruses_per_key: Int.max_value() }.first_six() == [0, 0, 0, 0, 0, 0]
}

test "a horn changes the key that sounds, and not the one that's read" {
  (horn, sounds) = each((Horn.concert, 2), (:alto, 5), (:baritone, 5), (:tenor, 0), (:soprano, 0))
  keys = Keys { horn, transpose: 2 }
  expect keys.written(0) == 2 and keys.sounding(0) == sounds
}
