// Finds the apartments that are named by the outages or by the tenants, but not by both. That may
// be right, but it's also how a mistyped apartment shows up.
import ../case_file { Outage, key_of }
import ../hardship { Span }
import ../merging { Stay }

// Each list is in the order and the spelling that its apartments first appear.
pub data Unmatched { without_claims: List<Text>, without_outages: List<Text> }

// Only the outages that have a day in the period count.
pub fn unmatched(outages: [Outage], stays: [Stay], period: Span) -> Unmatched {
  var with_outages = Set<Text>()
  for outage in outages {
    if period.overlap(outage.from, outage.to) is none { continue }
    for name in outage.apartments { with_outages.add(name) }
  }

  reported = by_key(with_outages)
  claimed = by_key(Set.of(stays.map(stay => stay.apartment)))
  Unmatched {
    without_claims: missing_from(claimed, reported),
    without_outages: missing_from(reported, claimed),
  }
}

// The first spelling of each apartment. It takes a Set because keys are slow to work out, and most
// spellings are repeated many times.
fn by_key(spellings: Set<Text>) -> Map<Text, Text> {
  var first = Map<Text, Text>()
  for name in spellings { _ = first.get_or_insert(key_of(name), name) }
  first
}

fn missing_from(others: Map<Text, Text>, names: Map<Text, Text>) -> List<Text> {
  names.filter_map((key, name) => if others.has(key) { none } else { name })
}
