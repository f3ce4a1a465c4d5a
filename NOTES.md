# Notes

## Rules that must always hold

1. After every round, all that's been paid and held, for tenants or for the court, equals the fund
   to the cent.
2. An apartment's hardship on a given day counts only once, however many people claim it.
3. Nobody gains by filing twice, and no receipt is repaid twice.
4. No household gets more than the cap, over all rounds, and the money above it is shared again.
5. Every tenant who hasn't dropped out gets at least the minimum. If round 1 can't afford that, it's
   reported and nothing is awarded.
6. Expenses are repaid before anything is shared by hardship points. In a later round, the totals
   that tenants keep from the round before, with any skipped payments, come ahead of both. Small
   payments are skipped only after that division.
7. No tenant with a claim still contested has been paid, and what they would receive is held back.
8. Nothing paid is ever taken back, and a tenant's total falls only when their own claim is
   rejected.
9. Adding a round never changes an earlier round's report or letters.
10. No tenant is paid for a rejected claim's day or receipt through a claim that was never
    contested. Marking that claim contested changes no round before the rejection.
11. Skipping changes when a tenant is paid, never how much, and never anyone else's payment or
    holdback. Only a payment that's under its own round's smallest payment is skipped.
12. The lines to check move no money, refuse no case and change no letter. Every label that looks
    like another is named in exactly one look-alike line, with all of those that it looks like, and
    no other label is.

## Other rules that a user would notice

### Labels and claims

- Names, households, apartments, claim ids and receipt ids match regardless of case (the Turkish ı
  and İ count as i), extra spaces, invisible characters and the style of apostrophe or hyphen. A
  tenant's first claim gives the spelling, but each stay's apartment is spelled as in its earliest
  tenancy.
- Two people with one name need it told apart, as with "Jr.". A name that doesn't match is a
  separate tenant, and is paid even if the other is contested.
- A household is whatever the caseworker enters on the claim. Roommates may be separate households,
  and a household may move between apartments.
- These are refused, and not guessed at: one claim id for two tenants, one tenant in two households,
  one tenant in two apartments on a day (so a move needs separate dates), one receipt with two
  amounts, and a tenant who filed no tenancy between the plan's dates.
- A file is refused for an unknown field, if `no_heat_or_water` earns less than either alone, or if
  a label has a tab, a line break or a mark that changes the direction of text.
- A case is refused as too large at about 9.7 billion points in all, or $92 quadrillion of expenses
  and minimums.

### Dividing the fund

- A contested tenant takes part as if upheld: they share days and receipts with roommates, and count
  toward their household's cap. A roommate who files no claim takes no part of a day's points.
- When the cap cuts a household's expenses, room is left for each member's minimum. A household
  whose minimums alone pass the cap is reported as unaffordable.
- If the expenses alone exceed the fund in round 1, everyone is repaid the same fraction, except
  that a household stops at the cap. That round never cuts expenses to afford the minimums. So if
  that fraction leaves even one tenant below the minimum, as it does anyone with no expenses,
  nothing is awarded until the plan is changed.
- If the caps leave money that nobody may receive in round 1, that's reported and nothing is
  awarded.
- Odd cents go to the largest fractions, among households and then within each. Ties, and the odd
  cents of a shared receipt, go by household and then by name.
- Points are exact for up to ten roommates. Among more, each day's share is rounded down by about a
  billionth of a point at most. Points are printed to two places.

### The lines to check

- Only round 1's report has them. They come in this order: look-alikes, merged claims, split
  receipts, apartments without claims, apartments without outages, households in different
  apartments, and then outages and tenancies outside the plan.
- The look-alike lines are for tenants, then households, apartments and receipts. Every label on a
  claim or an outage counts, whatever its dates. Labels that match appear once, spelled as first
  entered, reading the claims and then the outages. That's also the order of a line, and of a kind's
  lines.
- In looking alike, letters and digits of every script count, and a styled one, such as a full-width
  Ａ, is the plain one. The strokes of đ, ł and ø count as accents. Signs such as ½, ² and ʿ are
  ignored, and so are the vowel marks of scripts such as Arabic and Hindi. Labels with no letter or
  digit at all look like each other.
- The lines on households are in the table's order, each spelled as in the household's first row.
  Only days of the plan count, and contested members do too.
- The lines on outages and tenancies are in the order entered, with the id as typed on that claim.
  An entry that's repeated gets a line each time.

### Decisions

- An upheld claim stops being contested. A rejected one counts as never filed, so its days and
  receipts go to whoever else claimed them.
- A tenant with no day left in the plan drops out, and their other claims and receipts go too. If
  one of those claims is decided later, they get a letter that says so, and still no money.
- A decision is on every claim entered under its id. The id counts as contested if any of those
  claims is, and rejecting it rejects them all.
- An id that's unknown, isn't contested or is listed twice, even in one list, refuses the whole
  case, whichever round is asked for.
- The refusal of a copy has a line for each such claim, with the first rejected claim that it
  overlaps, in the order entered. It's refused even if its tenant would drop out.

### Later rounds

- Each round divides the whole fund into new totals, as round 1 does, but a tenant's minimum is
  their own total from the round before, whether it was paid, held or skipped. If a claim of theirs
  is rejected in this round, it's the plan's minimum. A tenant who isn't contested is paid their
  total, less what they were paid before.
- If the fund can't cover those minimums and the expenses, each tenant gets one common fraction of
  their expenses, or their minimum if that's more. A household still stops at the cap.
- Once every household with points would be at the cap, or nobody with points is left, the rest is
  held for the court, and the next round divides it again.
- A payment that repays expenses is skipped like any other, even if others are paid for hardship in
  that round. A kept payment may be skipped again, even a first one. So a round that decides nothing
  pays just what was kept and isn't skipped again.
- A skipped tenant's total is just what they were paid before. The report's Expenses column and its
  notes go by the totals after skipping, but a letter's sentence on cut expenses goes by the total
  before skipping.

### Letters

- A letter names no other tenant. The title and the tenant's own expense descriptions are printed
  as they were entered, so keep other tenants' names out of those. A letter does say when the
  household is at the cap, so the reader can work out what the rest of their household gets.
- A later letter goes only to a tenant who is paid in that round or has a claim decided in it. If
  their payment is skipped, it shows $0.00, and says after the decisions how much is being kept.
- A letter says that its round follows decisions on contested claims only if that round decides
  a claim, which needn't be the reader's.
- A later letter's heading keeps the ids of rejected claims. Its receipts and apartments are spelled
  as in the claims that remain.
