# settle

Divides a fixed legal settlement among tenants by the months and severity of bad conditions. It
merges duplicate claims, splits shared days among roommates, repays expenses, and shares the rest by
hardship points, with a minimum for each tenant and a cap for each household. It writes the award
letters, and holds back the money for contested claims. It's a library, with a small command.

**Read the open questions in [NOTES.md](NOTES.md) beside your plan before you send letters.**

## Running it

    stet build
    tmp/main report examples/alder-street.json
    tmp/main letters examples/alder-street.json
    tmp/main letters examples/alder-street.json --tenant "Wei Chen"

`report` prints [every tenant's figures](examples/alder-street.report.txt), and the merges and
unmatched apartments that a caseworker should check. Its Expenses column is part of the award or
holdback, and not an addition to it. `letters` prints [the letters](examples/alder-street.letters.txt),
each on its own page. Neither command writes a file.

The exit code is 1 if the case can't be divided as entered, such as when the minimums are
unaffordable. The reasons go to standard error, and no award is printed. It's 2 for a wrong command
or an unreadable file, and 3 if output was lost.

## The case file

Start from [the example](examples/alder-street.json). Amounts are in dollars, dates look like
2025-01-31, and `from` and `to` are both included.

| Field | What it holds |
|-|-|
| `title` | The heading of the report and the letters |
| `plan` | `fund`, `minimum_award`, `household_cap`, the dates it covers (`from`, `to`), and whole `points_per_month` for `no_heat`, `no_water` and `no_heat_or_water`. For no cap, enter the fund. |
| `outages` | Each has `apartments`, a `condition` (`no_heat` or `no_water`), `from` and `to`. They may overlap. |
| `claims` | Each has an `id`, the `tenant`'s name, a `household` and `tenancies`, and may have `expenses` and `"contested": true`. |
| a tenancy | `apartment`, `from`, and `to` unless the tenant still lives there |
| an expense | A `receipt` id that's unique in the case, the receipt's whole `amount`, and a `description` |

## How the fund is divided

1. Claims with the same tenant's name are merged. A receipt that several tenants hand in is split
   equally among them.
2. Each bad day earns its fraction of that month's points. They're split equally among the tenants
   who lived in the apartment that day.
3. Expenses are repaid, in proportion if the cap or the fund can't cover them.
4. Each tenant's total is their repaid expenses plus their points at one common rate, or the minimum
   if that's more. A household that would pass the cap gets just the cap, and the rate rises for
   everyone else until the fund is spent.
5. A contested tenant's total is held back. Every other total is awarded.

## Using the library

The library is everything in src/ but main.stet. It reads no files and prints nothing.

```stet
import /src/case_file
import /src/letters
import /src/settlement

fn letters_for(case_json: [u8]) -> List<letters.Letter> {
  case = case_file.parse(case_json)       // or build a case_file.Case yourself
  distribution = settlement.divide(case)  // fails with a problems.Refusal, which lists the reasons
  letters.write_all(distribution)         // for the figures, use distribution.awards()
}
```

## What's proved, and what's only tested

Proved of every distribution that the library returns:

- Awards and holdbacks equal the fund to the cent.
- No household's total is above the cap, and no tenant's total is below the minimum. That every
  tenant is listed, and in the right household, is only tested.
- Nothing is paid to a tenant who is marked as contested. Finding all of a tenant's claims, to mark
  them, is only tested.

Proved of single steps. Handing each step the right tenants, outages and points is only tested.

- An apartment's residents together never get more points than its days are worth, with each day
  counted once.
- Nobody is repaid more than their expenses. Those are repaid in full, unless they take the whole
  fund, or a household's expenses and minimums pass its cap.
- When the rest is shared, a household that would pass the cap gets exactly the cap, and everyone
  outside those households gets their amount at one common rate, to within a cent.

Only tested, by examples and against an independent model on generated cases:

- Each tenant's exact points, and the proportions within a capped household or among cut expenses.
- Filing twice gains nothing, a receipt is repaid once, and the order of entry moves no money.
- A case is refused only for a true reason, and the search for the rate ends.

Reading the file and the text of the report and letters are tested by examples. A case of 10,000
tenants over ten years takes about a second. Arithmetic is checked for overflow as it runs.
