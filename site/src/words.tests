test "days are listed in the week's order, and three or more in a row are a range" {
  expect days(Weekday.all) == "Every day"
  expect days([:sunday, :saturday]) == "Sat, Sun"
  expect days([:monday, :tuesday, :wednesday, :friday, :sunday]) == "Mon–Wed, Fri, Sun"
  expect days([:thursday, :thursday]) == "Thu"
}
