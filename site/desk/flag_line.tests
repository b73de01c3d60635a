test "each part ends in one full stop, and an empty one is left out" {
  expect line_of(["Ruled out", "Marked full by vi at 1:00 AM.", ""])
    == "The finder said: Ruled out. Marked full by vi at 1:00 AM."
  expect line_of(["Suitable", "Opens at 6:00 p.m.", "Anyone can go."])
    == "The finder said: Suitable. Opens at 6:00 p.m. Anyone can go."
}

test "it's one line, even if a name or a question's words aren't" {
  expect line_of(["Only if they have\r\nno  pet."]) == "The finder said: Only if they have no pet."
}

test "a line of 300 characters is kept whole, and a longer one keeps 299" {
  letter = each("a", "é", "🛏")
  start: Text = "The finder said: {letter.repeat(282)}"
  expect line_of([letter.repeat(282)]) == "{start}."
  expect line_of([letter.repeat(each(283, 2_000))]) == "{start}…"
}
