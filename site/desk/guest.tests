import ../../share/schedule { at }

test "a guest who chose tomorrow is asking about today once midnight has passed" {
  (monday, tuesday) = (Date { year: 2027, month: 3, day: 1 }, Date { year: 2027, month: 3, day: 2 })
  guest = Guest { day: tuesday }
  expect guest.when(monday, at(23, 59)) == :later(tuesday)
  expect guest.when(tuesday, at(0, 1)) == :today(tuesday, at(0, 1))
}
