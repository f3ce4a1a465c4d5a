# settle

A legal aid office has won one lump sum for the tenants of a neglected building. This program
divides it among them by their expenses and their days without heat or water, and writes their award
letters. It holds back the money for contested claims until they're decided. It's a library, with a
small command.

**Read the rules in [NOTES.md](NOTES.md) beside your plan before you send letters.**

## Running it

Build the command, and ask for the report on [the example case](examples/alder-street.json):

    stet build
    tmp/main report examples/alder-street.json

It prints this. The Expenses column is part of the award or holdback, and not an addition to it.

    Tenants of 410 Alder Street v. Harbor Holdings

    Tenant         Household  Points  Expenses      Award  Held back  Notes
    Luis Alvarez   Alvarez     16.50     $0.00  $4,253.85      $0.00  at cap
    Maria Alvarez  Alvarez     26.50   $914.20  $7,746.15      $0.00  at cap
    Dana Brooks    Brooks      15.00    $60.25  $8,219.88      $0.00
    Wei Chen       Chen         5.00    $60.25      $0.00  $2,780.12  contested
    Sam Okafor     Okafor       0.80     $0.00  $1,000.00      $0.00  minimum

    Awards     $21,219.88
    Held back   $2,780.12
    Fund       $24,000.00

    To check before letters go out:
    - Claims C-1, C-6 were merged as one tenant, Maria Alvarez.
    - Receipt R-2 was split among Dana Brooks, Wei Chen.

Then print [all the letters](examples/alder-street.letters.txt), a page each, or just one tenant's:

    tmp/main letters examples/alder-street.json
    tmp/main letters examples/alder-street.json --tenant "Wei Chen"

If a case can't be divided, as when the minimums are unaffordable, the command gives the reasons on
standard error, prints no award and exits with 1. It exits with 2 for a wrong command, an unreadable
file, or a round or a letter that doesn't exist, and with 3 if output was lost.

## The case file

Start from the example. Amounts are in dollars, dates look like 2025-01-31, and `from` and `to` are
both included.

| Field | What it holds |
|-|-|
| `title` | It heads the report and the letters. |
| `plan` | It has the `fund`, `minimum_award` and `household_cap`, the dates `from` and `to`, and whole `points_per_month` for `no_heat`, `no_water` and `no_heat_or_water`. For no cap, enter the fund. |
| `outages` | Each has `apartments`, a `condition` (`no_heat` or `no_water`), `from` and `to`. They may overlap. |
| `claims` | Each has an `id`, the `tenant`'s name, a `household` and `tenancies`, and may have `expenses` and `"contested": true`. |
| a tenancy | It has an `apartment` and `from`, and `to` unless the tenant still lives there. |
| an expense | It has a `receipt` id that's unique in the case, the receipt's whole `amount` and a `description`. |
| `later_rounds` | Each may have the ids that were `upheld`, those that were `rejected`, and a `smallest_payment`. |

## How the fund is divided

1. Claims with the same tenant's name are merged, and a receipt that several tenants hand in is
   split equally.
2. Each bad day earns its fraction of that month's points, which roommates split equally.
3. Expenses are repaid, in proportion if the cap or the fund can't cover them.
4. Each tenant's total is their repaid expenses plus their points at one common rate, or the minimum
   if that's more. A household that would pass the cap gets just the cap, and the rate rises for
   everyone else until the fund is spent.
5. If any of a tenant's claims is contested, their whole total is held back.

## The lines to check

The money is divided as entered, so the first report ends with what may be a mistake. **Correct any
mistakes, and run the report again before the letters go out.** Besides merged claims, split
receipts and apartments with no tenants or no outages, it points out these:

- **Labels that look alike** are counted separately, so a tenant or a receipt can be paid twice, or
  a household can pass the cap. If they're one thing, type them the same way. Labels look alike when
  they have the same letters and digits, ignoring case, accents and other characters, and in
  tenants' names the order too. A nickname, an added initial or a wrong letter isn't noticed.
- **A household in two apartments on one day** may be two families, who each need a household name.
  Two that share an apartment, or never lived there at the same time, aren't noticed.
- **An outage or a tenancy with no day in the plan** counts for nothing, and may have the wrong
  year. A wrong date that leaves a day in the plan isn't noticed.

## Later rounds

The first division is round 1. When contested claims are decided, add a round to the end of
`later_rounds`, and run both commands again. They give the last round, or the one that `--round N`
names. In the example, adding this line above `"claims"` rejects Wei Chen's claim, and pays the
$2,780.12 to Dana Brooks:

    "later_rounds": [{"rejected": ["C-4"]}],

**Never edit a round that's been paid, or the rest of the case.** Don't remove a rejected claim or
unmark an upheld one. The program keeps no record of payments, and works them out again from the
file, so "Paid before" would be wrong and nothing would tell you.

There's one safe edit. A case is refused if a rejected claim has a day of the plan or a receipt in
common with a claim of the same tenant's that was never contested. Mark that copy contested too, and
decide it in the round of the rejection or a later one.

A later round with `"smallest_payment": 25` skips its payments under $25. The report notes them as
"too small", and the money is held for the court until it joins that tenant's next payment. A
tenant's first payment, once their contested claims are decided, is skipped only if the plan has no
minimum, and either nothing was held back for them or that round rejects a claim of theirs. **Once
the last decisions have been paid, add the round `{}` to send all that's still kept.**

Every run works out all the rounds. Each takes about half a second with 10,000 tenants, and much
longer if long outages are entered a day at a time.

## Using the library

Add it to your project with `stet add DIR office/settle`, where DIR is this folder.
[settle.stet](settle.stet) lists what it offers. It reads no files and prints nothing.

```stet
import office/settle

fn latest_letters_from(case_json: [u8]) -> List<settle.Letter> {
  rounds = settle.divide_rounds(settle.parse(case_json))
  latest = rounds.later.last() else return settle.letters_for(rounds.first)
  settle.later_letters_for(latest)  // for the figures, use latest.accounts()
}
```

A case that can't be divided fails with a `settle.Refusal`, which lists the reasons. For round 1
alone, call `settle.divide`, which doesn't look at `later_rounds`.

## What's proved, and what's only tested

These are proved of every case that's accepted. The main claims are in src/settlement.stet for round
1, and in src/rounds.stet for the later rounds.

- What's paid, held back and held for the court equals the fund to the cent in every round.
- No household's total is above the cap, and no tenant who still has a day in the plan has a total
  below the minimum. Nobody is paid while a claim of theirs is contested.
- Each tenant is listed once. Each claimed day in an apartment and each receipt counts once, and is
  split equally, apart from rounding.
- Before any skipping, each total follows the steps above, or a later round's rules in NOTES.md, to
  within a cent.
- Nothing paid is taken back, and a total falls only when the tenant's own claim is rejected.
- Just the small payments described above are skipped. Each is kept for its tenant in the next
  round, and changes no other payment or holdback in its own.
- No claims contradict each other, no decision is on an unknown, uncontested or already decided id,
  and no rejected claim has a copy that was never contested.
- Every tenant gets a letter in round 1, and so does everyone who is paid later. Besides its own
  tenant's claims and figures, a letter is made only from the title, the plan, the common rate,
  whether the household is at the cap, the round's number and whether that round decides any claim.
- Every label that looks like another is found, and no other is.

It's also proved that round 1 refuses a case only if its claims contradict each other, a tenant has
no day in the plan, it's too large, the minimums don't fit, or money is left that nobody may
receive.

The rest is only tested, by examples and against independent models on generated cases of up to six
tenants, with one case of 10,000:

- The tests check which labels match or look alike, since the proofs take those rules as written.
- They check reading the file, the options, and all that's printed, including the figures in the
  report and letters, the lines to check, and that a letter names nobody else.
- They check who gets an odd cent, and that entering everything twice, in any order, moves no money.
- They check that adding a round changes no earlier one, that sound decisions aren't refused, that
  tenants are told of decisions and kept payments, and that skipping changes nobody's final amount.

The proofs take the case file as it stands, and don't rule out a crash. Arithmetic is checked for
overflow as it runs.
