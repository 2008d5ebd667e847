// Screens every sentence that the program could print for words that would hurt somebody. It reads
// the source and not a book, so that a rare sentence or a new file is screened too. It can't
// understand English, so it only picks out the sentences that a person has to read.
import scan
import ./src/cast { Premises, Vendor }
import ./src/tale

const sources: [(Str, Str)] = embed "src/"

// The sentences that the screen picks out, but that have been read and hurt nobody.
const harmless: Str = embed "test/harmless_sentences.txt"

// In these lists, a star stands for any ending.

// These are suspect wherever they come.
const injuries = """
  ache* agony ambulance amputat* bandag* bled bleed* blind* blister* blood* brained bruis* bump
  buried casualt* coffin* concuss* coroner corpse crippl* crutch* dazed dead deaf* death* die died
  dies disfigur* doctor* drown* dying faint* fatal* fractur* funeral* gash* grave groan* harm harmed
  heal* hospital* hurt* ill infirmary injur* inquest iodine kill* lame lamed limp* lump maim* mangl*
  morgue mourn* nurse* orphan* pain painful* pains perish* physician* plaster* recover* scald* scar
  scarred scars scream* senseless shriek* sick slain sling sore splint splints sprain* stitch*
  stretcher* stunned suffer* surgeon* surviv* swollen unconscious undertaker* unwell victim* widow*
  wince* wound*
  """

// These are suspect in a sentence that has a person in it, or a part of one.
const blows = """
  batter* beaten bit bitten branded break* broke* burn* choke* clipped collaps* crack* crush* cut
  cuts felled flatten* graz* hit hits impal* kick* knock* maul* pierc* pinned poison* punch* scorch*
  sear seared sever severed shatter* shot shove* singe singed slap* smash* split stab* strangl*
  strike* striking struck thrash* trampl* trod
  """

// These are suspect if a person comes next, or a part of one.
const approaches = "against caught into lost missing off on onto over through took upon"

const body_parts = """
  ankle* arm arms beard bone* brow cheek* chest chin ear ears elbow* eye eyebrow* eyes face feet
  finger* flesh foot forehead hair hand hands head heads hip jaw knee* leg legs neck nose rib ribs
  scalp shin shins shoulder* skin skull spine teeth thumb* toe toes tooth wrist*
  """

// An animal counts as a person, and so does a blank, since it may be filled with a name.
const unnamed_people = """
  alderman anybody aunt baby blank boy boys cat catcher child children clerk coolidge customer* dog
  doyle everybody foreman gentleman gentlemen girl girls he herself him himself horse i ladies lady
  lahache man me men myself nephew nico parrot passer* patrolman people person pigeon* policeman
  pruitt senator she somebody someone sorensen us walter watchman woman women
  """

// These may come between an approach and the person or the part, and so may a possessive.
const lead_words =
  "a an both brother dot her his left madame miss mr mrs my one right the their two"

fn is_listed(list: Str, word: Str) -> Bool {
  list.words().any(entry => match entry.strip_suffix("*") {
    some(stem) => word.starts_with(stem)
    none => word == entry
  })
}

// In lower case, and without punctuation. A possessive keeps its s, so that it's not a person.
fn plain_words(sentence: Str) -> List<Text> {
  sentence.replace("-", " ").words().map(word => {
    word.lower_ascii().bytes.filter(byte => byte.is_letter()).utf8_lossy()
  })
}

const surnames: List<Text> = (
  Vendor.all.map(vendor => vendor.title) + Premises.all.filter_map(premises => premises.keeper)
).filter_map(name => plain_words(name).last())

fn is_flesh(word: Str) -> Bool {
  is_listed(body_parts, word) or is_listed(unnamed_people, word) or surnames.has(word)
}

fn is_lead_word(word: Str) -> Bool {
  is_listed(lead_words, word) or is_flesh(word.trim_suffix("s"))
}

fn is_suspect(sentence: Str) -> Bool {
  words = plain_words(sentence)
  if words.any(word => is_listed(injuries, word)) { return true }
  if words.any(word => is_listed(blows, word)) {
    if words.any(word => word == "her" or is_flesh(word)) { return true }
  }

  for at, word in words {
    if not is_listed(approaches, word) { continue }
    next = words[at + 1..].first_where(later => is_flesh(later) or not is_lead_word(later))
    if next is some(object) and is_flesh(object) { return true }
  }

  false
}

fn sentences(text: Str) -> List<Text> {
  var found = List<Text>(), words = List<Text>()
  for word in text.words() {
    words.push(word)
    bare = word.trim_chars(`"`)
    is_stop = bare.ends_with(".") or bare.ends_with("!") or bare.ends_with("?")
    if is_stop and not ["Mr.", "Mrs.", "No."].has(bare) {
      found.push(words.join(" "))
      words.clear()
    }
  }

  if not words.is_empty() { found.push(words.join(" ")) }
  found
}

// Collects the strings in some Stet code, as far as the brace that closes it.
fn read_code(edit code: scan.Scanner, edit strings: List<Text>) {
  while not code.is_at_end() and not code.eat(`}`) {
    if code.eat("//") {
      _ = code.eat_until('\n')
    } else if code.eat(`{`) {
      read_code(edit code, edit strings)
    } else if code.eat("'") {
      _ = code.eat(`\`)
      _ = code.next()
      _ = code.eat("'")
    } else if code.eat("`") {
      strings.push(code.eat_until('`'))
      _ = code.next()
    } else if code.eat(`"""`) {
      read_string(edit code, edit strings, `"""`)
    } else if code.eat(`"`) {
      read_string(edit code, edit strings, `"`)
    } else {
      _ = code.next()
    }
  }
}

fn read_string(edit code: scan.Scanner, edit strings: List<Text>, closing: Str) {
  var text = ""
  while not code.eat(closing) {
    if code.eat(`{`) {
      text.add(" BLANK")
      read_code(edit code, edit strings)
    } else if code.eat(`\n`) {
      text.add(" ")
    } else {
      _ = code.eat(`\`)
      text.push_char(code.next() else panic("a string is closed"))
    }
  }

  // A sentence may run on into a string that's added to this one.
  if code.rest.trim_start().starts_with(`+ "`) {
    _ = code.eat_until('"')
    _ = code.next()
    read_string(edit code, edit strings, `"`)
    text.add(strings.pop() else panic("a string was just read"))
  }

  strings.push(text)
}

fn sentences_in(source: Str) -> List<Text> {
  var code = scan.new(source), strings = List<Text>()
  read_code(edit code, edit strings)
  if not code.is_at_end() { panic("the braces match") }
  strings.flat_map(string => sentences(string))
}

fn all_sentences() -> List<Text> {
  sources.filter(((name, _)) => name.ends_with(".stet")).flat_map(((_, code)) => sentences_in(code))
}

test "no sentence of the clerk's seems to hurt anybody" {
  suspects = all_sentences().filter(sentence => is_suspect(sentence))

  // Read any sentence that's shown here. If it hurts nobody, add it to harmless_sentences.txt.
  expect suspects.filter(sentence => not harmless.lines().has(sentence)) == []
  expect harmless.lines().filter(sentence => not suspects.has(sentence)) == []
}

test "the screen sees every sentence of every tale" {
  seen = Set.of(all_sentences())
  for screened in tale.all {
    words = sentences(screened.text) + sentences(screened.text_if_unmoved else "")
    for sentence in words + [screened.title] { expect seen.has(sentence) }
  }
}

test "the screen sees strings of every kind, and no comments" {
  source = [
    `// "Not this."`,
    `x = if c == '"' { "One. \"Two,\" said Mr. {f("Three")}." } else { """`,
    `  Four`,
    `  "five". """ }`,
    `y = "Six "`,
    `  + "seven."`,
  ]
  expect sentences_in(source.join("\n"))
    == ["Three", "One.", `"Two," said Mr. BLANK.`, `Four "five".`, "Six seven."]
}

test "the screen picks out the usual ways of hurting somebody" {
  expect is_suspect(
    each(
      "Mr. Gruber was taken to the hospital.",
      "Nobody was badly hurt.",
      "The funeral is on Tuesday.",
      "It struck Mrs. Bassi.",
      "It knocked BLANK flat.",
      "He was burned, but not much.",
      "It broke Mr. Costa's arm.",
      "Mr. Janko has lost a thumb.",
      "It landed on a passer-by.",
      "It came down on Mr. Thrale's head.",
      "It went through the watchman's foot.",
      "It caught Dot Feeney behind the ear.",
      "It singed the cat.",
      "It took Mr. Abend's ear with it.",
      "I punched Doyle.",
    )
  )
}

test "the screen passes damage to property" {
  expect not is_suspect(each("It struck Mr. Janko's grindstone.", "It fell on my roof."))
}
