# Notes

## Rules that must always hold

1. After every round, all that's been paid and held, for tenants or for the court, equals the fund
   to the cent.
2. An apartment's hardship on a given day counts only once, however many people claim it.
3. Nobody gains by filing twice, and no receipt is repaid twice.
4. No household gets more than the cap, over all rounds, and the money above it is shared again.
5. Every tenant who hasn't dropped out gets at least the minimum. If round 1 can't afford that, it's
   reported and nothing is awarded.
6. Expenses are repaid before anything is shared by hardship points. In a later round, the totals
   that tenants keep from the round before, with any skipped payments, come ahead of both. Small
   payments are skipped only after that division.
7. No tenant with a claim still contested has been paid, and what they would receive is held back.
8. Nothing paid is ever taken back, and a tenant's total falls only when their own claim is
   rejected.
9. Adding a round never changes an earlier round's report or letters.
10. No tenant is paid for a rejected claim's day or receipt through a claim that was never
    contested. Marking that claim contested changes no round before the rejection.
11. Skipping changes when a tenant is paid, never how much, and never anyone else's payment or
    holdback. Only a payment that's under its own round's smallest payment is skipped.
12. The lines to check move no money, refuse no case and change no letter. Every label that looks
    like another is named in exactly one look-alike line, with all of those that it looks like, and
    no other label is.

## Other rules that a user would notice

- The minimum and the cap apply to the whole award, repaid expenses included.
- The minimum is a floor. It only raises the awards that would fall below it.
- If the expenses alone exceed the fund in round 1, everyone is repaid the same fraction, except
  that a household stops at the cap. That round never cuts expenses to afford the minimums: those
  are reported instead. So if that fraction leaves even one tenant below the minimum, as it does
  anyone with no expenses, nothing is awarded until the plan is changed.
- If the caps leave money that nobody may receive in round 1, that's reported and nothing is
  awarded.
- A household is whatever the caseworker enters on the claim. Roommates may be separate households,
  and a household may move between apartments.
- Claims are duplicates when the tenant's name matches, so two people with one name need it told
  apart, as with "Jr.". A name that's spelled another way is a separate tenant, and is paid even if
  the other is contested. The report warns of it only if the two look alike.
- Names, households, apartments, claim ids and receipt ids match regardless of case (the Turkish ı
  and İ count as i), extra spaces, invisible characters and the style of apostrophe or hyphen. A
  tenant's first claim gives the spelling, but each stay's apartment is spelled as in its earliest
  tenancy.
- Two tenants, households, apartments or receipts look alike when they don't match, but have the
  same letters and digits in the same order, ignoring case, accents (with the strokes of đ, ł and ø)
  and every other character. For tenants' names, the order of the letters is ignored too. Every
  label on a claim or an outage counts, whatever its dates.
- Each group that looks alike gets one line, above the report's other things to check: tenants, then
  households, apartments and receipts. Labels that match appear once, spelled as first entered,
  reading the claims and then the outages. That's also the order of a line, and of a kind's lines.
- In looking alike, letters and digits of every script count, and a styled one, such as a full-width
  Ａ, is the plain one. Signs such as ½, ² and ʿ are ignored, and so are the vowel marks of scripts
  such as Arabic and Hindi. Labels with no letter or digit at all look like each other.
- The lines on households in different apartments follow the report's other lines to check, in the
  table's order. Each is spelled as in the household's first row. Contested members count.
- The lines on outages and then tenancies outside the plan come last, in the order entered, with the
  id as typed on that claim. An entry that's repeated gets a line each time.
- If one of a tenant's claims is contested, all of that tenant's money is held back, expenses too.
- A contested tenant takes part as if upheld: they share days and receipts with roommates, and count
  toward their household's cap.
- A roommate who files no claim takes no part of a day's points.
- A tenant with no hardship points still gets their expenses, or the minimum if that's more.
- When the cap cuts a household's expenses, room is left for each member's minimum.
- Odd cents go to the largest fractions, among households and then within each. Ties, and the odd
  cents of a shared receipt, go by household and then by name.
- Points are exact for up to ten roommates. Among more, each day's share is rounded down by about a
  billionth of a point at most. Points are printed to two places.
- These are refused, and not guessed at: one claim id for two tenants, one tenant in two households,
  one tenant in two apartments on a day (so a move needs separate dates), one receipt with two
  amounts, and a tenant who filed no tenancy between the plan's dates.
- A household whose members' minimums pass the cap is reported as unaffordable too.
- A file is refused for an unknown field, or if `no_heat_or_water` earns less than either alone.
- A label is refused if it has a tab, a line break or a mark that changes the direction of text.
- A case is refused as too large at about 9.7 billion points in all, or $92 quadrillion of expenses
  and minimums.
- A letter names no other tenant. The title and the tenant's own expense descriptions are printed
  as they were entered, so keep other tenants' names out of those. A letter does say when the
  household is at the cap, so the reader can work out what the rest of their household gets.
- A decision is on every claim entered under its id. The id counts as contested if any of those
  claims is, and rejecting it rejects them all.
- An id that's listed twice is decided twice, even in one list. A wrong id in any round refuses the
  whole case, whichever round is asked for.
- The refusal of a copy has a line for each such claim, with the first rejected claim that it
  overlaps, in the order entered. It's refused even if its tenant would drop out.
- A round that decides nothing is accepted. It pays what the round before skipped, unless it skips
  that again. If nothing was skipped, it moves no money and has no letters.
- A tenant's first payment, once their claims are decided, is made in full, however small it is, if
  skipping it would take away their holdback (rule 8) or leave them under the plan's minimum
  (rule 5). A first payment that was rightly skipped may be skipped again.
- A payment that repays expenses is skipped like any other, even if others are paid for hardship in
  that round.
- A tenant whose payment is skipped still gets a letter if a claim of theirs is decided in that
  round. It shows a payment of $0.00, and says after the decisions how much is being kept for them.
- A letter says that its round follows decisions on contested claims only if that round decides
  a claim, which needn't be the reader's.
- When a tenant drops out, their other claims go too, so their part of a shared receipt goes to
  whoever else handed it in. If one of those claims is decided later, they get a letter that says
  so, and still no money.
- Besides skipped payments, a later round holds money for the court once every household with points
  would be at the cap, which includes when nobody with points is left.
- A later letter's heading keeps the ids of rejected claims. Its receipts and apartments are spelled
  as in the claims that remain.
- In a later round, "expenses cut" means that the tenant's total after skipping is less than their
  expenses. The letter's sentence about it goes by the total before skipping.
