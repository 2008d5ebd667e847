// The clerk's way with numbers, dates and margins.
import time
import unicode/wrapping
import ./almanac

pub const page_width = 78

const ones: [Str; 20] = [
  "no", "one", "two", "three", "four", "five", "six", "seven", "eight", "nine", "ten", "eleven",
  "twelve", "thirteen", "fourteen", "fifteen", "sixteen", "seventeen", "eighteen", "nineteen",
]

const tens: [Str; 8] = [
  "twenty", "thirty", "forty", "fifty", "sixty", "seventy", "eighty", "ninety",
]

// Spells out a count below a hundred, and writes a larger one in figures.
pub fn in_words(count: Size) -> Text {
  if count < 20 { return ones[count] }
  if count >= 100 { return count.with_commas() }
  if count % 10 == 0 { tens[count / 10 - 2] } else { "{tens[count / 10 - 2]}-{ones[count % 10]}" }
}

pub fn counted(count: Size, one: Str, many: Str) -> Text {
  "{in_words(count)} {if count == 1 { one } else { many }}"
}

pub fn ordinal(n: Int) -> Text {
  if n % 100 is 11..=13 { return "{n}th" }
  "{n}{match n % 10 { 1 => "st"; 2 => "nd"; 3 => "rd"; else => "th" }}"
}

pub fn capitalized(text: Str) -> Text {
  first = text.first_bytes(1)
  first.upper_ascii() + text[first.size..]
}

// Ends a sentence, unless it closes on a word such as "Co." that has its own period.
pub fn sentence(words: Str) -> Text {
  if words.ends_with(".") { words } else { "{words}." }
}

// Joins items as in "a, b and c".
pub fn listed(items: [Text]) -> Text {
  if items.size <= 1 { return items.join("") }
  "{items[..items.size - 1].join(", ")} and {items[items.size - 1]}"
}

pub fn rivet(number: Int) -> Text { "No. {number.with_commas()}" }

// What a title has to own up to, if any rivets are supposed caught.
pub fn supposition(caught: Set<Int>) -> Text? {
  subject = match caught.keys()[..] {
    [] => return none
    [number] => "{rivet(number)} was"
    else => "{in_words(caught.size)} rivets were"
  }

  "On the supposition that {subject} caught"
}

pub fn day_and_month(day: Int) -> Text {
  date = almanac.date(day)
  "{date.day} {time.month_names[date.month - 1]}"
}

pub fn short_date(day: Int) -> Text { "{day_and_month(day)} {almanac.date(day).year}" }

pub fn full_date(day: Int) -> Text { "{almanac.weekday(day)} {short_date(day)}" }

pub fn clock(minute: Size) -> Text {
  hour = minute / 60
  "{(hour + 11) % 12 + 1}:{(minute % 60).zero_pad(2)} {if hour < 12 { "a.m." } else { "p.m." }}"
}

pub fn wind(mph: Int) -> Text {
  if mph == 0 { "no wind" } else { "wind {if mph > 0 { "W" } else { "E" }} {mph.abs()} mph" }
}

// A page being written, in blocks with a blank line between them.
pub type Page { blocks: List<Text> }

pub fn Page.new() -> Page { Page { blocks: [] } }

// A page that begins with a heading, which needs no space above it.
pub fn Page.headed(title: Str, rule: Str) -> Page { Page { blocks: [ruled(title, rule)] } }

pub fn Page.text(self) -> Text { @blocks.join("\n\n") + "\n" }

pub fn Page.lines(edit self, lines: [Text]) { @blocks.push(lines.join("\n")) }

pub fn Page.heading(edit self, title: Str, rule: Str) { @lines(["", ruled(title, rule)]) }

fn ruled(title: Str, rule: Str) -> Text { "{title.upper_ascii()}\n{rule.repeat(page_width)}" }

pub fn Page.centered(edit self, lines: [Text]) {
  @lines(lines.map(line => " ".repeat(max(page_width - line.char_count(), 0) / 2) + line))
}

pub fn Page.paragraph(edit self, text: Str, indent: Size = 0) { @lines(wrapped(text, indent)) }

// Breaks text into indented lines that fit the page, but never just after "No." or a title.
pub fn wrapped(text: Str, indent: Size) -> List<Text> {
  var tied = text.replace("\n", " ")
  for word in ["No.", "Mr.", "Mrs."] { tied = tied.replace("{word} ", "{word}~") }
  wrapping
    .at_spaces(tied, F64(page_width - indent), word => F64(word.char_count()))
    .map(line => " ".repeat(indent) + line.replace("~", " "))
}

// The lines of one item in a list, with all but the first indented further.
pub fn hanging(text: Str) -> List<Text> {
  var lines = wrapped(text, 6)
  if edit lines.get(0) is some(first) { first = "  {first.trim_start()}" }
  lines
}
