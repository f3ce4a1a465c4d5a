# settle

Divides a fixed legal settlement among tenants by the months and severity of bad conditions. It
merges duplicate claims, splits shared days among roommates, repays expenses, and shares the rest by
hardship points, with a minimum for each tenant and a cap for each household. It writes the award
letters, and holds back the money for contested claims, which are decided in
[later rounds](#later-rounds). It's a library, with a small command.

**Read the rules in [NOTES.md](NOTES.md) beside your plan before you send letters.**

## Running it

    stet build
    tmp/main report examples/alder-street.json
    tmp/main letters examples/alder-street.json
    tmp/main letters examples/alder-street.json --tenant "Wei Chen"

`report` prints [every tenant's figures](examples/alder-street.report.txt), and the look-alike
labels, merges, unmatched apartments and [likely slips](#likely-slips) that a caseworker should
check. Its Expenses column is part of the award or holdback, and not an addition to it. `letters`
prints [the letters](examples/alder-street.letters.txt), each on its own page. Neither command
writes a file. Both give the case's last round, or the one that `--round N` names.

The exit code is 1 if the case can't be divided as entered, such as when the minimums are
unaffordable. The reasons go to standard error, and no award is printed. It's 2 for a wrong command,
an unreadable file, or a round or a letter that doesn't exist, and 3 if output was lost.

## The case file

Start from [the example](examples/alder-street.json). Amounts are in dollars, dates look like
2025-01-31, and `from` and `to` are both included.

| Field | What it holds |
|-|-|
| `title` | The heading of the report and the letters |
| `plan` | `fund`, `minimum_award`, `household_cap`, the dates it covers (`from`, `to`), and whole `points_per_month` for `no_heat`, `no_water` and `no_heat_or_water`. For no cap, enter the fund. |
| `outages` | Each has `apartments`, a `condition` (`no_heat` or `no_water`), `from` and `to`. They may overlap. |
| `claims` | Each has an `id`, the `tenant`'s name, a `household` and `tenancies`, and may have `expenses` and `"contested": true`. |
| a tenancy | `apartment`, `from`, and `to` unless the tenant still lives there |
| an expense | A `receipt` id that's unique in the case, the receipt's whole `amount`, and a `description` |
| `later_rounds` | Rounds 2, 3 and so on, if there are any. Each has the ids of the claims that were `upheld`, those that were `rejected`, both or neither, and may set a [`smallest_payment`](#small-payments). |

## How the fund is divided

1. Claims with the same tenant's name are merged. A receipt that several tenants hand in is split
   equally among them.
2. Each bad day earns its fraction of that month's points. They're split equally among the tenants
   who lived in the apartment that day.
3. Expenses are repaid, in proportion if the cap or the fund can't cover them.
4. Each tenant's total is their repaid expenses plus their points at one common rate, or the minimum
   if that's more. A household that would pass the cap gets just the cap, and the rate rises for
   everyone else until the fund is spent.
5. A contested tenant's total is held back. Every other total is awarded.

## Later rounds

The first division is round 1. When contested claims are decided, add a round to the end of
`later_rounds`, and run `report` and `letters` again.

**The rest of the case, and the earlier rounds, must stay as they were when they were paid.** Don't
remove a rejected claim, unmark an upheld one, or add a decision to a round that's been paid. The
program keeps no record of payments, and works them out again from the file. So after such an edit,
"Paid before" would be wrong, and nothing would tell you. The one safe edit is to
[mark a copy contested](#a-copy-of-a-rejected-claim) when you're asked to.

If Wei Chen's claim in the example is rejected, add this beside `claims`:

    "later_rounds": [{"rejected": ["C-4"]}]

Then the report is:

    Tenants of 410 Alder Street v. Harbor Holdings
    Round 2

    Tenant         Household  Points  Expenses  Paid before    Pay now  Held back  Notes
    Luis Alvarez   Alvarez     16.50     $0.00    $4,253.85      $0.00      $0.00  at cap
    Maria Alvarez  Alvarez     26.50   $914.20    $7,746.15      $0.00      $0.00  at cap
    Dana Brooks    Brooks      20.00   $120.50    $8,219.88  $2,780.12      $0.00
    Wei Chen       Chen         0.00     $0.00        $0.00      $0.00      $0.00  rejected
    Sam Okafor     Okafor       0.80     $0.00    $1,000.00      $0.00      $0.00

    Paid before  $21,219.88
    Pay now       $2,780.12
    Held back         $0.00
    Fund         $24,000.00

An upheld claim stops being contested. A rejected one counts as never filed, so its days and
receipts go to whoever else claimed them, and a tenant who has no day left in the plan drops out. An
id that's unknown, isn't contested or is decided twice refuses the case.

Each round divides the whole fund into new totals, as round 1 does, except:

- Each tenant's minimum is their own total from the round before, whether it was paid, held or
  [skipped](#small-payments). If a claim of theirs is rejected in this round, it's the plan's
  minimum.
- If the fund can't cover those minimums and the expenses, each tenant gets one common fraction of
  their expenses, or their minimum if that's more. A household still stops at the cap.
- Money that the caps leave over is held for the court, and the next round divides it again.

A tenant with a claim still contested has their total held back. Everyone else is paid their total,
less what they were paid before. Letters go only to the tenants who are paid in that round or have a
claim decided in it, and only round 1's report has lines to check.

### A copy of a rejected claim

A case is refused if a rejected claim has a day of the plan or a receipt in common with another
claim of the same tenant, under an id that was never contested. Only a caseworker knows whether that
copy should stand. The refusal names both ids.

**Mark the copy `"contested": true` too, and decide it,** in the round of the rejection or a later
one. The tenant's money is held back until then. That edit changes no earlier round, since their
money was already being held back for the claim that's now rejected.

### Small payments

A rejected claim's money is often spread thinly. To save the checks, a later round may set a
smallest payment, in dollars:

    "later_rounds": [{"rejected": ["C-4"], "smallest_payment": 25}]

It applies to that round alone, and leaving it out is the same as 0. The round is worked out as
above, and then each payment that's under that amount is skipped. One of exactly that amount is
made, and holdbacks aren't affected.

A skipped tenant's total is just what they were paid before, and the money is held for the court.
The report gives them $0.00 under "Pay now" and the note "too small", and its Expenses column and
other notes go by the totals after skipping. They get no letter, unless a claim of theirs is decided
in that round. Then it gives the amount, and says that it's being kept for them.

A skipped payment is kept for its tenant, since each round works from the totals that the one before
had before skipping. It joins their next payment, so small amounts can add up to a check, or be
skipped again. **Skipping changes when a tenant is paid, never how much.** Once the last decisions
have been paid, add the round `{}` to send all that's still kept.

**One kind of small payment is still made:** a tenant's first, once their contested claims are
decided. It's skipped only if the plan has no minimum, and either nothing was held back for them or
a claim of theirs is rejected in that round. Then it's kept for them like any other, even if another
claim of theirs is upheld.

## Labels that look alike

A label that's typed another way is counted as something else, so a tenant can be paid twice, a
household can pass the cap, or a receipt can be repaid twice. Only a caseworker can tell whether two
such labels are one thing, so the report points them out, and the money is divided as entered:

    - These tenants look alike, but were counted separately: "Maria Alvarez", "María Alvarez".

Two tenants, households, apartments or receipts look alike when they don't match, but have the same
letters and digits in the same order, once case, accents and every other character are ignored. The
strokes of đ, ł and ø count as accents. For tenants' names only, the order is ignored too, so
"Chen, Wei" looks like "Wei Chen", and "Amy Lee" like "May Lee". Every label on a claim or an outage
counts, whatever its dates.

**If they're one thing, retype the labels the same way,** and run the report again before round 1's
letters go out. If they aren't, there's nothing to change.

**A nickname, an added initial or a wrong letter isn't noticed.**

## Likely slips

Round 1's report ends with the entries that are often mistakes. The money is divided as entered, so
correct any that are, and run the report again before the letters go out.

Two families with one surname are easily entered as one household, and then share a cap. So there's
a line for each household whose members are in different apartments on one day of the plan:

    - Household Alvarez shares one cap, but is in different apartments on the same day.

If they're two families, give each a household name of its own. Two that share an apartment, or
never lived in the building at the same time, aren't noticed.

An outage or a tenancy that's wholly outside the plan counts for nothing, and may have the wrong
year. So there's a line for each such outage, and then for each such tenancy:

    - The outage from 2024-03-01 has no day between the plan's dates.
    - The tenancy from 2024-01-01 on claim C-6 has no day between the plan's dates.

**A wrong date that leaves a day in the plan isn't noticed.**

## Using the library

Add it to your project with `stet add DIR office/settle`, where DIR is this folder.
[settle.stet](settle.stet) lists what it offers. It reads no files and prints nothing.

```stet
import office/settle

fn letters_from(case_json: [u8]) -> List<settle.Letter> {
  case = settle.parse(case_json)      // or build a settle.Case yourself
  distribution = settle.divide(case)  // fails with a settle.Refusal, which lists the reasons
  settle.letters_for(distribution)    // for the figures, use distribution.awards()
}
```

`divide` gives just round 1, and doesn't look at `later_rounds`. `divide_rounds` gives every round:

```stet
fn latest_letters_from(case_json: [u8]) -> List<settle.Letter> {
  rounds = settle.divide_rounds(settle.parse(case_json))
  latest = rounds.later.last() else return settle.letters_for(rounds.first)
  settle.later_letters_for(latest)  // for the figures, use latest.accounts()
}
```

An account's `skipped` is the payment that was too small to send. It's part of the round's
`held_for_court`, and not of the account's `total`. The next round has it as `skipped_before`.

## What's proved, and what's only tested

The claims are on `divide` and `Distribution` in src/settlement.stet, and on `divide` and `Round` in
src/rounds.stet. Their lemmas are in src/proofs/. These are proved of round 1, in every case that's
accepted:

- **The fund.** Awards and holdbacks equal it to the cent.
- **The tenants.** Everyone who filed is listed once, in the household that they entered, and nobody
  else is. A tenant's total is held back if any claim of theirs is contested, and otherwise it's
  paid.
- **The cap and the minimum.** No household's total is above the cap, and no tenant's is below the
  minimum.
- **Points.** For each day of the plan that a tenant claimed, they have an equal part of what that
  day was worth in their apartment. So the whole building's points are each claimed day of each
  apartment, counted once. That's exact for up to ten roommates, and rounded down among more.
- **Receipts.** Each is split equally, to within a cent, among the tenants who handed it in, and
  their parts add up to just its amount. Nobody is repaid more than their parts.
- **Expenses come first.** They're repaid in full, with two exceptions. If a household's expenses
  and minimums pass the cap, its expenses are cut in proportion until they fit, leaving room for
  each member's minimum. If the fund still can't cover them, it all goes on expenses. Then everyone
  is repaid the same fraction of what they spent, except that a household stops at the cap.
- **Sharing again.** Each total is repaid expenses plus points at one common rate, or the minimum if
  that's more, to within a cent. A household that would pass the cap at that rate gets exactly the
  cap, shared in the same way at a rate of its own.

These are proved of round 1 too:

- **Refusals.** Claims that contradict each other, or a tenant with no day in the plan, are always
  refused. Any other case is refused only if it's too large, its minimums don't fit the cap or the
  fund, or it leaves money that nobody may receive. Such a refusal gives the right amounts.
- **Look-alikes.** In a case that's accepted, every label that looks like another is in exactly one
  group, with all of those that it looks like, and no other label is. The rules for the money,
  refusals and letters hold whatever looks alike. Printing a line for each group is only tested.
- **Split households.** The check on a household's stays finds a day in two apartments just when
  there is one. Giving it each household's stays, and printing its line, are only tested.
- **Letters.** There's one for each tenant. Its text is made from that tenant's award, the title,
  the plan, the common rate and whether their household is at the cap, and from nothing else.
- **No endless search.** Finding the rate at which money is shared always comes to an end.

These are proved of every later round, in every case that's accepted:

- **The fund and the cap.** All that's been paid, held back and held for the court equals the fund
  to the cent, and no household's total is above the cap.
- **Nothing is taken back.** "Paid before" is the sum of the earlier rounds' payments, no payment is
  negative, and a tenant's total falls only in a round that rejects a claim of their own.
- **Contested claims.** A tenant with a claim still contested has never been paid. Everyone else has
  been paid their whole total.
- **The tenants.** They're round 1's, with its spellings and order. One with no day left gets
  nothing. Everyone else's total is at least the plan's minimum.
- **Points and receipts** are counted as in round 1, among just the claims that stand.
- **The totals,** before any skipping, follow the rules under "Later rounds", to within a cent. The
  court holds just what nobody may receive, and what was skipped.
- **Small payments.** Every payment under its round's smallest is skipped whole, apart from the
  first payments described under "Small payments". Skipping changes no other payment or holdback in
  that round, even by a cent. A skipped payment is kept: in the next round, its tenant is paid at
  least that much, or has at least that much skipped again. The cap always has room for it.
- **Decisions.** A case is never accepted with an id that's unknown, isn't contested or is decided
  twice.
- **Copies.** A case is never accepted if a tenant's rejected claim has a day of the plan or a
  receipt in common with a claim of theirs under an id that was never contested.
- **Letters.** Each tenant who is paid in the round gets one. Its text is made from that tenant's
  own claims and figures, the title, the plan, the round's number and whether it decides any claim,
  and from nothing else. That tenants are told of the decisions on their claims, and of a payment
  that's kept, is only tested.

The proofs take the case file as it stands, and can't tell if it was changed after a round was paid.

The rest is only tested:

- **Which labels match.** The proofs take that rule as it's written, so a misspelled name is another
  tenant to them. It's tested on every letter's capitals, on the styles of apostrophe and hyphen,
  and by spelling the labels of generated cases in several ways.
- **Which labels look alike.** The proofs take that rule as it's written too. It's tested by
  examples, and on the accented Latin letters. The groups, with their order and spelling, are
  compared with an independent model on generated labels.
- **Likely slips.** The lines on households, outages and tenancies, with their order and spelling,
  are compared on generated cases with a model that tries each day of the plan.
- **Details of the division.** Which contradiction a refusal names, and the counts of days, are
  checked on generated cases. Who gets an odd cent is tested by examples, and generated cases show
  that entering everything twice, in any order, moves no money.
- **The rest of the later rounds.** Generated cases of four rounds show that adding a round changes
  no earlier report or letter, and that a case with sound decisions and no copies isn't refused if
  round 1 isn't. They check which ids the refusal of a copy names, and that its cure changes no
  earlier round. They also check who gets a letter and which sentences it has, and a later
  report's notes and Expenses column. Each round's report is compared with the one that it would
  have with no smallest payment. So is each whole case, closed with `{}`, to show that skipping
  changes nobody's final amount, even by a cent.
- **What's printed.** The amounts, days and points in the letters and the report are read back from
  generated cases and compared with an independent model. Those cases also check that a letter names
  nobody else. The wording, reading the file, `--round` and `--tenant` are tested by examples.

The generated cases that are divided have up to six tenants, who move, share receipts with odd
cents, and file more than once. One case of 10,000 tenants over ten years is run too, and takes
about a third of a second for each round. Every run works out all of the case's rounds, and is much
slower if long outages are entered a day at a time.

The proofs are about calls that finish, and don't rule out a crash. Arithmetic is checked for
overflow as it runs.
