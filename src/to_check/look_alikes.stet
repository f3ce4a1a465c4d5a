// Finds labels that don't match, but may be one thing typed in two ways. Only a caseworker can
// tell, so they're pointed out and never merged.
import unicode
import ../case_file { Case, key, key_of }
import ../merging { without_repeats }

part proofs/look_alikes

pub type Kind = tenants | households | apartments | receipts

// Two or more labels that look alike, in the order and the spelling that they were first entered.
pub data Group { kind: Kind, labels: List<Text> }

pub spec fn Group.names(self, kind: Kind, label: Text) -> Bool {
  @kind == kind and any each in @labels { key(each) == key(label) }
}

pub spec fn looks_like(kind: Kind, one: Text, other: Text) -> Bool {
  key(one) != key(other) and likeness(kind, key(one)) == likeness(kind, key(other))
}

pub spec fn is_entered(case: Case, kind: Kind, label: Text) -> Bool {
  match kind {
    :tenants => any each in case.claims { each.tenant == label }
    :households => any each in case.claims { each.household == label }
    :apartments => (any each in merging.tenancies_in(case.claims) { each.apartment == label })
      or any each in case.outages.flat_map(outage => outage.apartments) { each == label }
    :receipts => any each in merging.expenses_in(case.claims) { each.receipt == label }
  }
}

// The group has two or more of the case's labels, and each looks like all the rest.
pub spec fn Group.is_alike(self, case: Case) -> Bool {
  @labels.size > 1
    and (every label in @labels { is_entered(case, @kind, label) })
    and every j in 0..@labels.size {
      every i in 0..j { looks_like(@kind, @labels[i], @labels[j]) }
    }
}

// Any two labels of that kind that look alike are in a group together.
pub spec fn misses_none(groups: [Group], case: Case, kind: Kind) -> Bool {
  every one: Text {
    every other: Text {
      if is_entered(case, kind, one)
          and is_entered(case, kind, other)
          and looks_like(kind, one, other) {
        any group in groups { group.names(kind, one) and group.names(kind, other) }
      }
    }
  }
}

// No label is in two groups.
pub spec fn are_apart(groups: [Group]) -> Bool {
  every j in 0..groups.size {
    every i in 0..j {
      every label in groups[i].labels { not groups[j].names(groups[i].kind, label) }
    }
  }
}

// Every label that looks like another is named in exactly one group, with all of those that it
// looks like, and no other label is.
pub spec fn are_all_in(groups: [Group], case: Case) -> Bool {
  (every group in groups { group.is_alike(case) })
    and are_apart(groups)
    and every kind: Kind { misses_none(groups, case, kind) }
}

// Returns the groups by kind, and then in the order that they were first entered.
pub fn find(case: Case) -> List<Group> {
  claim are_all_in(result, case)

  Kind.all.flat_map(kind => groups_in(case, kind))
}

// This reads the case as entered, since merging drops the tenancies outside the plan's dates.
fn labels_in(case: Case, kind: Kind) -> List<Text> {
  claim every label: Text { result.has(label) == is_entered(case, kind, label) }

  claims = case.claims
  match kind {
    :tenants => claims.map(each => Text(each.tenant))
    :households => claims.map(each => Text(each.household))
    :apartments => claims.flat_map(each => each.tenancies).map(each => Text(each.apartment))
      + case.outages.flat_map(each => each.apartments).map(name => Text(name))
    :receipts => claims.flat_map(each => each.expenses).map(each => Text(each.receipt))
  }
}

fn groups_in(case: Case, kind: Kind) -> List<Group> {
  claim every group in result { group.kind == kind and group.is_alike(case) }
  claim are_apart(result)
  claim misses_none(result, case, kind)

  labels = without_repeats(labels_in(case, kind), label => label)
  prove every label in labels { is_entered(case, kind, label) }
  lists = by_likeness(kind, labels)
  several = lists.filter(alike => alike.size > 1)
  prove are_unlike(kind, several)
  groups = several.map(alike => Group { kind, labels: alike })
  proof unlike_are_apart(kind, several, groups)
  prove every one: Text {
    every other: Text {
      if is_entered(case, kind, one)
          and is_entered(case, kind, other)
          and looks_like(kind, one, other) {
        any group in groups { group.names(kind, one) and group.names(kind, other) }
      }
    }
  } by {
    if labels.find_where(each => key(each) == key(one)) is some(i)
        and labels.find_where(each => key(each) == key(other)) is some(j) {
      prove any alike in lists { alike.has(labels[i]) and alike.has(labels[j]) }
      prove any alike in several { alike.has(labels[i]) and alike.has(labels[j]) }
    }
  }

  groups
}

// Gathers the labels that have the same likeness, in the order that they first appear.
fn by_likeness(kind: Kind, labels: [Text]) -> List<List<Text>> {
  proved require labels.all_distinct(label => key(label))
  claim every alike in result {
    alike.all_distinct(label => key(label)) and every one in alike {
      labels.has(one)
        and every other in alike { likeness(kind, key(one)) == likeness(kind, key(other)) }
    }
  }

  claim are_unlike(kind, result)
  claim every one in labels {
    every other in labels {
      if likeness(kind, key(one)) == likeness(kind, key(other)) {
        any alike in result { alike.has(one) and alike.has(other) }
      }
    }
  }

  groups = labels.group_by(label => likeness_of(kind, key_of(label)))
  prove every label in labels { likeness_of(kind, key_of(label)) returns _ }
  prove every label in labels {
    likeness_of(kind, key_of(label)) == likeness(kind, key(label))
  }

  prove every letters, alike in groups {
    identical(alike, labels.filter(label => likeness_of(kind, key_of(label)) == letters))
  }

  prove every letters, alike in groups {
    identical(alike, labels.filter(label => likeness(kind, key(label)) == letters))
  }

  groups.values()
}

// Labels with different keys look alike when their keys have the same likeness. Going by the key
// means that labels which match always look like the same others.
fn likeness_of(kind: Kind, label_key: Str) -> List<Char> {
  claim result == likeness(kind, label_key)

  compared_letters(kind, label_key)
}

// What claims call in place of `likeness_of`, as they call `key` in place of `key_of`.
spec fn likeness(kind: Kind, label_key: Str) -> [Char] {
  opaque

  if compared_letters(kind, label_key) returns _ { compared_letters(kind, label_key) } else { [] }
}

fn compared_letters(kind: Kind, label_key: Str) -> List<Char> {
  var letters = letters_and_digits(label_key)
  if kind is :tenants { letters.sort() }
  letters
}

fn letters_and_digits(label_key: Str) -> List<Char> {
  // Signs go first, or NFKD would turn one such as ™ into letters.
  var kept = ""
  for c in label_key.chars {
    if is_letter_or_digit(c) { kept.push_char(c) }
  }

  // A styled capital such as 𝐀 has no lower case until NFKD has made it plain.
  unicode.nfkd(kept).chars
    .filter(c => is_letter_or_digit(c))
    .map(c => without_stroke(unicode.fold_char(c)))
}

// Unicode calls these letters, but they're accents and apostrophes that stand alone, as in Saʿid.
fn is_lone_accent(c: Char) -> Bool { c is '\u{2b9}'..='\u{2df}' }

fn is_letter_or_digit(c: Char) -> Bool {
  unicode.is_digit(c) or unicode.is_letter(c) and not is_lone_accent(c)
}

table without_stroke(c: Char) -> Char {
  'đ'  => 'd'
  'ł'  => 'l'
  'ø'  => 'o'
  else => c
}
