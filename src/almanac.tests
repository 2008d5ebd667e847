test "the working week skips Sundays" {
  expect "{date(0)}" == "1927-10-03" and weekday(0) == "Monday"
  expect "{date(5)}" == "1927-10-08" and weekday(5) == "Saturday"
  expect "{date(6)}" == "1927-10-10" and weekday(6) == "Monday"
}

test "each floor takes four days" {
  floor = each(1..=fall.tallest)
  expect floor_on(first_day(floor)) == floor and floor_on(first_day(floor) + 3) == floor
}

test "it doesn't snow in the warm, or rain in a frost" (seed: Int, day: u8) {
  today = weather(seed, day)
  if today.sky is :snow { expect today.air <= 34 }
  if today.is_freezing() { expect today.sky is not :rain }
}

test "January is colder than July" (seed: Int) {
  expect date(96).month == 1 and date(246).month == 7
  expect weather(seed, 96).air < weather(seed, 246).air
}

test "every working day has the weekday that the calendar gives it" {
  names = ["Monday", "Tuesday", "Wednesday", "Thursday", "Friday", "Saturday"]
  for day in 0..4 * fall.tallest { expect weekday(day) == names[date(day).weekday() - 1] }
}
