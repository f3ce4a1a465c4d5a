// Finds labels that don't match, but may be one thing typed in two ways. Only a caseworker can
// tell, so they're pointed out and never merged.
import unicode

pub type Kind = tenants | households | apartments | receipts

// Labels with different keys look alike when their keys have the same likeness. Going by the key
// means that labels which match always look like the same others.
fn likeness_of(kind: Kind, key: Str) -> List<Char> {
  var letters = letters_and_digits(key)
  if kind is :tenants { letters.sort() }
  letters
}

fn letters_and_digits(key: Str) -> List<Char> {
  // Signs go first, or NFKD would turn one such as ™ into letters.
  var kept = ""
  for c in key.chars {
    if is_letter_or_digit(c) { kept.push_char(c) }
  }

  // A styled capital such as 𝐀 has no lower case until NFKD has made it plain.
  unicode.nfkd(kept).chars
    .filter(c => is_letter_or_digit(c))
    .map(c => without_stroke(unicode.fold_char(c)))
}

// Unicode calls these letters, but they're accents and apostrophes that stand alone, as in Saʿid.
fn is_lone_accent(c: Char) -> Bool { c is '\u{2b9}'..='\u{2df}' }

fn is_letter_or_digit(c: Char) -> Bool {
  unicode.is_digit(c) or unicode.is_letter(c) and not is_lone_accent(c)
}

table without_stroke(c: Char) -> Char {
  'đ'  => 'd'
  'ł'  => 'l'
  'ø'  => 'o'
  else => c
}
