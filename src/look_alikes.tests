import unicode
import ./case_file { key_of }

fn look_alike(kind: Kind, one: Str, other: Str) -> Bool {
  key_of(one) != key_of(other)
    and likeness_of(kind, key_of(one)) == likeness_of(kind, key_of(other))
}

test "accents, strokes and other characters are ignored in every kind of label" {
  kind = each(Kind.all)
  for (one, other) in [
    ("Maria", "MARÍA"),
    ("Thúy", "Thủy"),
    ("Jose", "Jose\u{301}"),
    ("Đặng đ", "Dang d"),
    ("Łucja Michał", "Lucja Michal"),
    ("Øst Søren Sǿren", "Ost Soren Soren"),
    ("Işık", "ISIK"),
    ("Strauß", "S. Trauss"),
    ("Алёна", "АЛЕНА"),
    ("DeLeon", "de León"),
    ("OʼDell", "ODell"),
    ("Saʿid", "Sa'id"),
    ("R-1", "#r1"),
    ("1-11", "11-1"),
    ("№ 5½", "5"),
    ("１Ａ", "1𝐀"),
    ("王伟", "王 伟"),
    ("?", "-"),
  ] {
    expect look_alike(kind, one, other)
  }
}

test "the order is ignored only in tenants' names" {
  kind = each(Kind.all)
  for (one, other) in [
    ("Wei Chen", "Chen, Wei"),
    ("Rosa De Leon", "DeLeón, Rosa"),
    ("Amy Lee", "May Lee"),
    ("12A", "21A"),
  ] {
    expect look_alike(kind, one, other) == (kind is :tenants)
  }
}

test "a letter or a digit that's added, repeated or changed tells labels apart" {
  kind = each(Kind.all)
  for (one, other) in [
    ("Bill Smith", "William Smith"),
    ("John Smith", "John Q. Smith"),
    ("John Smith", "John Smyth"),
    ("Ana", "Anna"),
    ("R-1", "R-01"),
    ("R-1", "R-11"),
    ("王伟", "李娜"),
    ("Иван", "Олег"),
    ("علي", "رضا"),
    ("A١", "A٢"),
  ] {
    expect not look_alike(kind, one, other)
  }
}

test "every accented Latin letter looks like the plain one" {
  for code in 0x80..0x2200 {
    letter = "{Char.of(u32(code)) else continue}"
    plain = unicode.nfd(letter).first_bytes(1)
    if plain.is_empty() or not plain[0].is_letter() { continue }
    expect look_alike(:households, "a{letter}z", "a-{plain}z")
  }
}
