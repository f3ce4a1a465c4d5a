// Lemmas for the claims in copies.stet.
part of copies

spec fn Grounds.has_day(self, date: Date) -> Bool {
  any span in @days { span.has(date) }
}

spec fn Grounds.are_of(self, filed: Claim, period: Span) -> Bool {
  (every date: Date { @has_day(date) == claims_day(filed, date, period) })
    and every id: Text { @receipts.has(id) == claims_receipt(filed, id) }
}

spec fn Grounds.share_day_or_receipt(self, other: Grounds) -> Bool {
  (any date: Date { @has_day(date) and other.has_day(date) })
    or any id: Text { @receipts.has(id) and other.receipts.has(id) }
}

// Each tenant has the grounds of just their own rejected claims, among these.
spec fn are_rejections_in(found: Map<Text, List<Rejection>>, claims: [Claim], case: Case) -> Bool {
  period = period_of(case.plan)
  (every lost in claims {
    if is_ever_rejected(lost, case) {
      found.get(key(lost.tenant)) is some(own)
        and any each in own { each.grounds.are_of(lost, period) }
    }
  })
    and every name, own in found {
      every each in own {
        any lost in claims {
          is_ever_rejected(lost, case)
            and key(lost.tenant) == name
            and each.grounds.are_of(lost, period)
        }
      }
    }
}
