import random { Rng }
import unicode
import ../case_file { Case, Claim, key_of }
import ../samples { expense, outage, tenancy }
import ../worlds { draw_world }

fn look_alike(kind: Kind, one: Str, other: Str) -> Bool {
  key_of(one) != key_of(other)
    and likeness_of(kind, key_of(one)) == likeness_of(kind, key_of(other))
}

test "accents, strokes and other characters are ignored in every kind of label" {
  kind = each(Kind.all)
  for (one, other) in [
    ("Maria", "MARÍA"),
    ("Thúy", "Thủy"),
    ("Jose", "Jose\u{301}"),
    ("Đặng đ", "Dang d"),
    ("Łucja Michał", "Lucja Michal"),
    ("Øst Søren Sǿren", "Ost Soren Soren"),
    ("Işık", "ISIK"),
    ("Strauß", "S. Trauss"),
    ("Алёна", "АЛЕНА"),
    ("DeLeon", "de León"),
    ("OʼDell", "ODell"),
    ("Saʿid", "Sa'id"),
    ("R-1", "#r1"),
    ("1-11", "11-1"),
    ("№ 5½", "5"),
    ("１Ａ", "1𝐀"),
    ("王伟", "王 伟"),
    ("?", "-"),
  ] {
    expect look_alike(kind, one, other)
  }
}

test "the order is ignored only in tenants' names" {
  kind = each(Kind.all)
  for (one, other) in [
    ("Wei Chen", "Chen, Wei"),
    ("Rosa De Leon", "DeLeón, Rosa"),
    ("Amy Lee", "May Lee"),
    ("12A", "21A"),
  ] {
    expect look_alike(kind, one, other) == (kind is :tenants)
  }
}

test "a letter or a digit that's added, repeated or changed tells labels apart" {
  kind = each(Kind.all)
  for (one, other) in [
    ("Bill Smith", "William Smith"),
    ("John Smith", "John Q. Smith"),
    ("John Smith", "John Smyth"),
    ("Ana", "Anna"),
    ("R-1", "R-01"),
    ("R-1", "R-11"),
    ("王伟", "李娜"),
    ("Иван", "Олег"),
    ("علي", "رضا"),
    ("A١", "A٢"),
  ] {
    expect not look_alike(kind, one, other)
  }
}

test "every accented Latin letter looks like the plain one" {
  for code in 0x80..0x2200 {
    letter = "{Char.of(u32(code)) else continue}"
    plain = unicode.nfd(letter).first_bytes(1)
    if plain.is_empty() or not plain[0].is_letter() { continue }
    expect look_alike(:households, "a{letter}z", "a-{plain}z")
  }
}

// Drawn labels are made of these pieces, so the model knows what matches and what looks alike
// without asking Unicode.
table Piece | typed: Str | matched: Str | bare: Str {
  small_o   | "o"        | "o"          | "o"
  capital_o | "O"        | "o"          | "o"
  acute     | "ó"        | "ó"          | "o"
  combining | "O\u{301}" | "ó"          | "o"
  stroke    | "Ø"        | "ø"          | "o"
  letter_l  | "l"        | "l"          | "l"
  digit     | "1"        | "1"          | "1"
  hyphen    | "-"        | "-"          | ""
  dash      | "–"        | "-"          | ""
}

data Drawn { typed: Text, matched: Text, bare: Text }

// Returns a new label, and records it.
fn draw_label(edit rng: Rng, edit entered: List<Drawn>) -> Text {
  pieces = List.filled_by(1 + rng.below(3), _ => Piece.all[rng.below(Piece.all.size)])
  typed = pieces.map(piece => piece.typed).join("")
  entered.push(Drawn {
    typed,
    matched: pieces.map(piece => piece.matched).join(""),
    bare: pieces.map(piece => piece.bare).join(""),
  })

  typed
}

fn has_same_letters(kind: Kind, one: Drawn, other: Drawn) -> Bool {
  if kind is not :tenants { return one.bare == other.bare }
  ["o", "l", "1"].all(letter => one.bare.count(letter) == other.bare.count(letter))
}

// Compares every label with every other.
fn model_groups(kind: Kind, entered: [Drawn]) -> List<Group> {
  var firsts = List<Drawn>(), groups = List<Group>()
  for label in entered {
    if not firsts.any(earlier => earlier.matched == label.matched) { firsts.push(label) }
  }

  for label in firsts {
    labels = firsts.filter(other => has_same_letters(kind, label, other)).map(other => other.typed)
    if labels.size > 1 and labels[0] == label.typed { groups.push(Group { kind, labels }) }
  }

  groups
}

test "finds the model's groups, in its order and spelling" (seed: u64) {
  var rng = random.new(seed)
  var tenants = List<Drawn>(), households = List<Drawn>()
  var apartments = List<Drawn>(), receipts = List<Drawn>()
  claims = List.filled_by(rng.below(15), n => Claim {
    id: "C{"-".repeat(n)}1",
    tenant: draw_label(edit rng, edit tenants),
    household: draw_label(edit rng, edit households),
    tenancies: List.filled_by(rng.below(3), _ => tenancy(draw_label(edit rng, edit apartments))),
    expenses: List.filled_by(rng.below(3), _ => expense(draw_label(edit rng, edit receipts), 1)),
  })

  outages = List.filled_by(rng.below(4), _ => {
    names =
      List.filled_by(1 + rng.below(3), _ => case_file.Label(draw_label(edit rng, edit apartments)))
    outage(:no_heat, "2025-01-01", "2025-01-31", names)
  })

  expect find(Case { ..draw_world(seed).to_case(), claims, outages })
    == model_groups(:tenants, tenants)
      + model_groups(:households, households)
      + model_groups(:apartments, apartments)
      + model_groups(:receipts, receipts)
}

test "labels that match however they're typed are never pointed out" (seed: u64) {
  expect find(draw_world(seed).to_case()).is_empty()
}
