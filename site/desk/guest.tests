import ../../share/helpers { at }
import ../../share/question { Wording }

test "a guest who chose tomorrow is asking about today once its 4 AM has come" {
  (monday, tuesday) = (Date { year: 2027, month: 3, day: 1 }, Date { year: 2027, month: 3, day: 2 })
  guest = Guest { day: tuesday }
  expect guest.when(monday, at(23, 59)) == :later(tuesday, at(0))
  expect guest.when(tuesday, at(3, 59)) == :later(tuesday, at(3, 59))
  expect guest.when(tuesday, at(4)) == :today(tuesday, at(4))
}

test "an answer counts only while its question reads as it did, and a new one replaces it" {
  adult = Wording { prompt: "Are you 18?", if_yes: "are 18", if_no: "aren't 18" }
  asked = Question { id: "age", wording: adult }
  reworded = Question { id: "age", wording: Wording { ..adult, prompt: "Are you 25?" } }
  var guest = Guest()
  guest.answer(asked, :yes)
  expect guest.replies([asked]).get("age") == :yes
  expect guest.replies([reworded]).is_empty()
  expect guest.replies([Question { id: "another", wording: adult }]).is_empty()

  guest.answer(reworded, :no)
  expect guest.replies([reworded]).get("age") == :no and guest.replies([asked]).is_empty()
}
