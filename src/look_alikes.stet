// Finds labels that don't match, but may be one thing typed in two ways. Only a caseworker can
// tell, so they're pointed out and never merged.
import unicode
import ./case_file { Case, key_of }
import ./merging { without_repeats }

pub type Kind = tenants | households | apartments | receipts

// Two or more labels that look alike, in the order and the spelling that they were first entered.
pub data Group { kind: Kind, labels: List<Text> }

// Returns the groups by kind, and then in the order that they were first entered.
pub fn find(case: Case) -> List<Group> {
  Kind.all.flat_map(kind => groups_of(kind, labels_in(case, kind)))
}

// This reads the case as entered, since merging drops the tenancies outside the plan's dates.
fn labels_in(case: Case, kind: Kind) -> List<Text> {
  claims = case.claims
  match kind {
    :tenants => claims.map(each => Text(each.tenant))
    :households => claims.map(each => Text(each.household))
    :apartments => claims.flat_map(each => each.tenancies).map(each => Text(each.apartment))
      + case.outages.flat_map(each => each.apartments).map(name => Text(name))
    :receipts => claims.flat_map(each => each.expenses).map(each => Text(each.receipt))
  }
}

fn groups_of(kind: Kind, labels: [Text]) -> List<Group> {
  without_repeats(labels, label => label)
    .group_by(label => likeness_of(kind, key_of(label)))
    .values()
    .filter(alike => alike.size > 1)
    .map(alike => Group { kind, labels: alike })
}

// Labels with different keys look alike when their keys have the same likeness. Going by the key
// means that labels which match always look like the same others.
fn likeness_of(kind: Kind, key: Str) -> List<Char> {
  var letters = letters_and_digits(key)
  if kind is :tenants { letters.sort() }
  letters
}

fn letters_and_digits(key: Str) -> List<Char> {
  // Signs go first, or NFKD would turn one such as ™ into letters.
  var kept = ""
  for c in key.chars {
    if is_letter_or_digit(c) { kept.push_char(c) }
  }

  // A styled capital such as 𝐀 has no lower case until NFKD has made it plain.
  unicode.nfkd(kept).chars
    .filter(c => is_letter_or_digit(c))
    .map(c => without_stroke(unicode.fold_char(c)))
}

// Unicode calls these letters, but they're accents and apostrophes that stand alone, as in Saʿid.
fn is_lone_accent(c: Char) -> Bool { c is '\u{2b9}'..='\u{2df}' }

fn is_letter_or_digit(c: Char) -> Bool {
  unicode.is_digit(c) or unicode.is_letter(c) and not is_lone_accent(c)
}

table without_stroke(c: Char) -> Char {
  'đ'  => 'd'
  'ł'  => 'l'
  'ø'  => 'o'
  else => c
}
