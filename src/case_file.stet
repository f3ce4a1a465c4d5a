// What the caseworkers enter, and how it's read from JSON. Every span of dates includes both ends.
import json { Json }
import time { Date }
import unicode
import ./money { Money }

// Labels are printed in letters, where a control character could forge a line or a page.
pub type Label = Text where is_label(it), "must be one line of text, and not blank"

// `later_rounds` has rounds 2, 3 and so on.
pub data Case {
  title: Label,
  plan: Plan,
  outages: List<Outage>,
  claims: List<Claim>,
  later_rounds: List<Decisions> = [],
}

// Only hardship between `from` and `to` earns points.
pub data Plan {
  fund: Money,
  minimum_award: Money,
  household_cap: Money,
  from: Date,
  to: Date,
  points_per_month: Severity,
} where from <= to, "ends before it begins"

pub data Severity { no_heat: u32, no_water: u32, no_heat_or_water: u32 }
  where no_heat_or_water >= max(no_heat, no_water),
    "no_heat_or_water can't be less than no_heat or no_water"

pub type Condition = no_heat | no_water
pub type Apartments = List<Label> where it.size > 0, "can't be empty"

pub data Outage { apartments: Apartments, condition: Condition, from: Date, to: Date }
  where from <= to, "ends before it begins"

pub data Claim {
  id: Label,
  tenant: Label,
  household: Label,
  contested: Bool = false,
  tenancies: List<Tenancy>,
  expenses: List<Expense> = [],
}

// `to` is none if the tenant still lives there.
pub data Tenancy { apartment: Label, from: Date, to: Date? = none }
  where from <= (to else from), "ends before it begins"

// `receipt` identifies the document throughout the case, and `amount` is its whole amount.
pub data Expense { receipt: Label, amount: Money, description: Label }

// The ids of the contested claims that are decided in one round, and the least that it's worth
// sending a tenant in that round.
pub data Decisions {
  upheld: List<Label> = [],
  rejected: List<Label> = [],
  smallest_payment: Money = 0,
}

pub Case is Json

// Unknown fields are refused, since a misspelled "contested" would pay out a contested claim.
pub fn parse(text: [u8]) -> Case { json.decode_strict<Case>(text) }

// Labels with the same key name the same thing. The key ignores what varies when two people type
// one name: case, extra spaces, invisible characters, and the style of apostrophe or hyphen.
pub fn key_of(label: Str) -> Text {
  claim result == key(label)

  normalized(label)
}

// What claims call in place of `key_of`, since a proof can't rule out a key too long for memory.
pub spec fn key(label: Str) -> Text {
  opaque

  if normalized(label) returns _ { normalized(label) } else { "" }
}

fn normalized(label: Str) -> Text {
  var visible = "", plain = ""
  for c in label.chars {
    if not unicode.is_default_ignorable(c) { visible.push_char(c) }
  }

  for c in without_case(visible).chars { plain.push_char(plain_mark(c)) }
  unicode.words(plain).join(" ")
}

// Turkish pairs ı with I and i with İ, which `name_key` doesn't. So all four count as one letter.
fn without_case(label: Str) -> Text {
  unicode.name_key(label.replace("ı", "i")).replace("i\u{307}", "i")
}

const apostrophes = "`´ʹʻʼʽ‘’‛′＇"
const minus_sign = '\u{2212}'

fn plain_mark(c: Char) -> Char {
  if apostrophes.chars.any(mark => mark == c) { return '\'' }
  if c == minus_sign or unicode.category(c) is :dash_punctuation { '-' } else { c }
}

fn is_label(text: Str) -> Bool {
  chars = text.char_list()
  chars.any(c => not c.is_space() and not unicode.is_default_ignorable(c))
    and not chars.any(c => c.is_unsafe_to_print())
}
