expect [0, 1, 19, 20, 21, 99, 1200].map(n => in_words(n)).join(" ")
  == "no one nineteen twenty twenty-one ninety-nine 1,200"

expect [1, 2, 3, 4, 11, 12, 13, 21, 101, 102].map(n => ordinal(n)).join(" ")
  == "1st 2nd 3rd 4th 11th 12th 13th 21st 101st 102nd"

expect counted(1, "foot", "feet") == "one foot" and counted(2, "foot", "feet") == "two feet"
expect capitalized("the bell") == "The bell" and capitalized("") == ""
expect sentence("It fell") == "It fell." and sentence("Orsolya & Co.") == "Orsolya & Co."
expect listed([]) == "" and listed(["a"]) == "a" and listed(["a", "b", "c"]) == "a, b and c"
expect clock(485) == "8:05 a.m." and clock(720) == "12:00 p.m." and clock(1019) == "4:59 p.m."
expect wind(0) == "no wind" and wind(4) == "wind W 4 mph" and wind(-4) == "wind E 4 mph"
expect full_date(6) == "Monday 10 October 1927"

test "a rivet is never parted from its number" {
  filler = "x".repeat(70)
  expect wrapped("{filler} No. 4,112 fell", 2) == ["  {filler}", "  No. 4,112 fell"]
}

expect wrapped("one\ntwo", 0) == ["one two"]
expect hanging("{"x".repeat(70)} yy") == ["  {"x".repeat(70)}", "      yy"]

expect List.filled_by(17, n => in_words(n + 2)).join(" ")
  == "two three four five six seven eight nine ten eleven twelve thirteen fourteen fifteen sixteen seventeen eighteen"

expect List.filled_by(6, n => in_words(30 + 10 * n)).join(" ")
  == "thirty forty fifty sixty seventy eighty"
