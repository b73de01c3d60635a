import ../../share/helpers { at, march, on }
import ../../share/question { Wording }

test "a guest who chose tomorrow is asking about today once its 4 AM has come" {
  (monday, tuesday) = (march(1), march(2))
  guest = Guest { day: tuesday }
  expect guest.when(on(monday, at(23, 59))) == :later(on(tuesday, at(0)))
  expect guest.when(on(tuesday, at(3, 59))) == :later(on(tuesday, at(3, 59)))
  expect guest.when(on(tuesday, at(4))) == :today(on(tuesday, at(4)))
}

test "an answer counts only while its question reads as it did, and a new one replaces it" {
  adult = Wording { prompt: "Are you 18?", if_yes: "are 18", if_no: "aren't 18" }
  asked = Question { id: "age", wording: adult }
  reworded = Question { id: "age", wording: Wording { ..adult, prompt: "Are you 25?" } }
  var guest = Guest()
  guest.answer(asked, :yes)
  expect guest.replies([asked]).get("age") == :yes
  expect guest.replies([reworded]).is_empty()
  expect guest.replies([Question { id: "another", wording: adult }]).is_empty()

  guest.answer(reworded, :no)
  expect guest.replies([reworded]).get("age") == :no and guest.replies([asked]).is_empty()
}
