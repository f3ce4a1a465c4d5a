# Reviews

## 2027-01-07, after "Skip payments that are too small to send"

**No bug found.** There are six things for the owner to decide, below.

### What was tried

- 1,200 generated cases of up to 20 tenants, with duplicate claims, shared receipts, short funds,
  tight caps and smallest payments. Round 1 refused 473. The other 727 had 3,622 rounds and 1,242
  skipped payments. Each round added up to the fund to the cent, and each tenant's total was within
  three cents of a separate floating-point model's. The later letters went to the right tenants,
  with the right payments.
- A smallest payment equal to a payment, a cent above it, negative, null, huge and with three
  decimals. Repeated and misspelled fields, ids typed another way, a claim decided twice, odd names
  and dates, no claims and no outages. Each was divided rightly or refused with its reason.
- A file that's empty, cut short, doubled or starts with a byte-order mark, a full disk, and wrong
  values of `--round` and `--tenant`.
- Closing with `{}` among 4 to 1,000 tenants, with many ties, and the library from another project.
- 10,000 tenants with 100 later rounds, which took 26 s and 570 MB.

### For the owner to decide

The worst is first. "Birch Court" is the case in src/small_payments.tests.

1. **A skipped tenant can lose the money for good.** NOTES.md says that it isn't set aside, but
   mentions only an odd cent. In Birch Court, set the cap to $4,000, and put Eve Eng in apartment 2
   and household Abara. Reject C-4 with a smallest payment of $100, then reject C-5, and end with
   `{}`. Cy Cole's $91.75 is skipped, and he later gets only $20.64 of it. He ends with $640.00
   where he'd have had $711.11, and Ben Bell gets the difference. Nothing warns of it. This follows
   the ticket. Should a skipped payment be kept for its tenant?
2. **A letter can give a false reason for paying nothing.** In Birch Court with no minimum, give Eve
   Eng a $20 receipt and a copy of her claim as C-6. Round 1 holds back $450.80 for her. Uphold C-5
   and reject C-6, with a smallest payment of $500. Her whole holdback goes to the court, although
   NOTES.md's first question suggests that an upheld claim's never does. Her letter says that C-5
   was upheld, shows $0.00 paid and $0.00 held, and says that the $20 "could not be repaid in full
   within the fund and the household cap". Both had room. Should the letter say that it was skipped?
3. **A small first payment is made, though the ticket says to skip each one.** In Birch Court,
   upholding C-4 with a smallest payment of $300 pays Dee Diaz $288.00. This is NOTES.md's first
   question, and is still open.
4. **Ending with `{}` can send a check for one cent,** with a letter, to a tenant who was never
   skipped. It did so in 11 of 150 generated cases of 116 tenants, with a smallest payment of $25.
   The closing letters also say that the round "follows decisions on contested claims".
5. **Three slips in the case file move money with no warning.** README.md gives the rule that each
   one breaks. Should the report catch any of them?
   - Deleting `smallest_payment` from a round that's been paid. In Birch Court, after
     `{"rejected": ["C-4"], "smallest_payment": 25}`, Cy Cole's $18 then counts as paid, so a
     closing `{}` never sends it.
   - A nickname. A second, uncontested claim by "Deedee Diaz" is paid half of Dee Diaz's holdback.
   - One receipt id on two of a tenant's expenses, with the same amount. A $60 heater and a $60
     motel are repaid as $60, and the report has no line on it.
6. **Outages entered a day at a time are slow.** With 1,000 tenants in 500 apartments, and five
   years' winters as 756 one-day outages, each round takes nearly 3 s. With 110 later rounds, a
   report took 314 s, against 6.5 s for the same report from six long outages. It isn't counted as a
   bug, since it takes all of those at once: 116 tenants with 13 later rounds took 4 s.

## 2027-01-07, a second review of the same program

**No bug found.** There are six more things for the owner to decide, below.

### What was tried this time

- 3,000 generated cases of up to 14 tenants, who move, file up to three claims and spell labels in
  several ways, with plans of up to 1,301 days that cross leap years. Round 1 refused 452. The rest
  had 7,485 later rounds, of which 847 were short of money for expenses and 294 left money over at
  the caps. Each total was within a cent of a separate model's, written from the tickets, which took
  round 1's repaid expenses and the previous round's totals from the reports. The wording, days,
  receipts and points of 31,630 letters agreed with it too, as did the later reports' notes.
- About 60 ways to write an amount, a date or another value, such as `2.4e4`, `"850.00"` and
  `2025-02-29`. Files in UTF-16 and Windows-1252, nested a million deep, behind a link or a pipe,
  and the report piped back in. Each was read rightly or refused with its reason.
- 19 pairs of spellings, in Latin, Greek, Korean, Chinese and Arabic letters, also with `--tenant`.
- 10,000 tenants in one apartment, in one household with one receipt, or nearly all at the cap or
  the minimum, and one tenant with 10,000 claims. Each took under a second. With 116 tenants, 1,000
  rounds took 2 s, and a plan and an outage that run to 9999 took 5 s. The largest fund was divided
  without overflow.

### More for the owner to decide

The worst is first. Each starts from examples/alder-street.json, and follows the spec or a ticket.

1. **A rejected claim is paid in full if the tenant filed it twice.** Copy Wei Chen's contested C-4
   as C-7, without `contested`, and reject C-4. The letter says "Your claim C-4 was rejected", and
   pays the whole $2,780.12. Without the copy, that money goes to Dana Brooks. Round 1's report says
   that the claims were merged, but round 2's has no note. The ticket has the remaining claims
   stand, which is right if C-4 was rejected for being a duplicate. Otherwise it goes against
   NOTES.md's "Nobody gains by filing twice". C-7 can't be rejected too, since it isn't contested.
   Should the report warn when a contested tenant has an unmarked claim for the same days?
2. **README.md's example of small payments hides a round's checks.** It adds two rounds at once:
   `[{"rejected": ["C-4"], "smallest_payment": 25}, {}]`. With that, `letters` prints nothing and
   exits 0, and `report` shows $0.00 to pay. Dana Brooks's $2,780.12 is under "Paid before", and
   only `--round 2` shows that it's due. Should the example add `{}` only after round 2 is paid?
3. **Two families with one surname share a cap, with no warning.** The example names households by
   surname. Rename Dana Brooks to Dana Alvarez, in household Alvarez. She lives in 2B while the
   other Alvarezes are in 1A, and her award falls from $8,219.88 to $2,911.68. Should the report
   point out a household that's in two apartments on one day?
4. **A false claim can cost an honest roommate money for good.** Add a contested claim by Zed
   Alvarez, of household Alvarez, for 2B from 2025-01-01, and then reject it. Dana Brooks ends with
   $7,831.32, where she'd have had $8,219.88. The difference stays in Wei Chen's holdback, which has
   never been paid, since a holdback can't fall either. Should it be able to?
5. **Some slips move money, and the report has no line on them.**
   - A wrong year. With 1A's water outage dated 2024, Luis Alvarez gets $3,695.27 and not $4,253.85.
     An outage or a tenancy that's wholly outside the plan is dropped silently, so long as the
     apartment or the tenant has another.
   - A letter that looks the same. "Đang" and "Ðang" (with the Icelandic Ð) are paid as two tenants,
     and so are "Ana" with a Latin and a Cyrillic A. Nobody could see that by reading the report.
6. **A later letter can say "upheld", pay nothing and give no reason.** Give Wei Chen a second
   contested claim, C-7, with a $400 receipt and no tenancy. Reject C-4, and then uphold C-7. The
   letter says "Your claim C-7 was upheld", shows $0.00 three times, and ends. If only C-4 is
   decided, and upheld, the letter pays $0.00 and doesn't say that C-7 is still contested. Should
   these letters say why?
