// The lines to check, which end round 1's report. Each points out something that may be right, but
// is also how a mistake in the case file shows up. The money is divided as it was entered.
//
// The kinds that need the case as it was entered are found by the modules in to_check/, and kept in
// the Distribution. The rest are found here, from the awards.
import ./case_file { key_of }
import ./merging
import ./settlement { Award, Distribution }
import ./to_check/look_alikes
import ./to_check/strays { Stray }

// Returns the lines in the order that they're printed.
pub fn lines(distribution: Distribution) -> List<Text> {
  distribution.look_alikes.map(group => on_look_alikes(group))
    + on_merged_claims(distribution.households)
    + on_shared_receipts(distribution.households)
    + distribution.apartments_without_claims.map(name => on_apartment_without_claims(name))
    + distribution.apartments_without_outages.map(name => on_apartment_without_outages(name))
    + on_split_households(distribution.households)
    + distribution.strays.map(stray => on_stray(stray))
}

fn on_look_alikes(group: look_alikes.Group) -> Text {
  labels = group.labels.map(label => "\"{label}\"").join(", ")
  "These {group.kind.name} look alike, but were counted separately: {labels}."
}

fn on_merged_claims(households: [List<Award>]) -> List<Text> {
  households.flat_map(awards => awards.filter_map(award => {
    tenant = award.tenant
    if tenant.claim_ids.size < 2 { return none }
    "Claims {tenant.claim_ids.join(", ")} were merged as one tenant, {tenant.name}."
  }))
}

// `id` is spelled as the first of those tenants entered it.
data SharedReceipt { id: Text, tenants: List<Text> = [] }

fn on_shared_receipts(households: [List<Award>]) -> List<Text> {
  var receipts = Map<Text, SharedReceipt>()
  for awards in households {
    for award in awards {
      for receipt in award.tenant.receipts.filter(each => each.claimants > 1) {
        id = receipt.expense.receipt
        receipts.get_or_insert(key_of(id), SharedReceipt { id }).tenants.push(award.tenant.name)
      }
    }
  }

  receipts.map((_, each) => "Receipt {each.id} was split among {each.tenants.join(", ")}.")
}

fn on_apartment_without_claims(name: Str) -> Text {
  "Apartment {name} has outages, but nobody claims to have lived there."
}

fn on_apartment_without_outages(name: Str) -> Text {
  "Apartment {name} has tenants, but no outages between the plan's dates."
}

fn on_split_households(households: [List<Award>]) -> List<Text> {
  households.filter_map(awards => {
    if not merging.are_in_two_places(awards.flat_map(award => award.tenant.stays)) { return none }
    name = awards[0].tenant.household
    "Household {name} shares one cap, but is in different apartments on the same day."
  })
}

fn on_stray(stray: Stray) -> Text {
  entry = match stray {
    :outage(outage) => "outage from {outage.from}"
    :tenancy(tenancy, claim_id) => "tenancy from {tenancy.from} on claim {claim_id}"
  }

  "The {entry} has no day between the plan's dates."
}
