import random

// The list of rolls shows a name's paper type, so that has to be a name too, for the same paper.
fn expect_listed_name_works(typed: Text) {
  name = PaperName.of(typed) else {
    expect typed.size > 80 or unicode.trim(typed).is_empty()
    return
  }

  listed = paper_type(name)
  expect PaperName.of(listed).map(copied => paper_type(copied)) == listed
}

// The accents, and each character that has another case or another way to be typed.
fn changeable_chars() -> List<Char> {
  var chars = List<Char>()
  for code in 0..0x110000 {
    char = Char.of(u32(code)) else continue
    is_accent = 0x300 <= code < 0x370
    if is_accent or unicode.fold_full(unicode.nfd("{char}")) != "{char}" { chars.push(char) }
  }

  chars
}

// Tries it alone, and repeated to fill 80 bytes and 80 characters.
fn expect_repeats_work(part: Str) {
  for times in [1, 80 / part.size, 80 / part.char_count()] {
    expect_listed_name_works(part.repeat(times))
  }
}

test "a name of up to 80 bytes is accepted, and so is any name as it's listed" (typed: Text) {
  expect_listed_name_works(typed)
}

test "the longest names of each changeable character, and mixes of them, work as they're listed" {
  set_time_limit(120s)
  chars = changeable_chars()
  for char in chars { expect_repeats_work("{char}") }

  // Accents are reordered and combined with the letters of these alphabets.
  letters = chars.filter(char => Int(char) < 0x3000)
  var rng = random.new(1)
  for _ in 0..5_000 {
    var part = "{letters[rng.below(letters.size)]}"
    for _ in 0..=rng.below(3) {
      part.push_char(Char.of(u32(0x300 + rng.below(0x70))) else panic("it's an accent"))
    }

    expect_repeats_work(part)
  }
}

test "a name may have 80 characters, counted as it's listed" {
  (part, most) = each(("a", 80), ("É", 80), ("e\u{301}", 80), ("İ", 40), ("ß", 40))
  expect PaperName.of(part.repeat(most)) is not none
  expect PaperName.of(part.repeat(most + 1)) is none
}
