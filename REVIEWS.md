# Reviews

## 2027-01-07, after "Skip payments that are too small to send"

**No bug found.** There are six things for the owner to decide, below.

### What was tried

- 1,200 generated cases of up to 20 tenants, with duplicate claims, shared receipts, short funds,
  tight caps and smallest payments. Round 1 refused 473. The other 727 had 3,622 rounds and 1,242
  skipped payments. Each round added up to the fund to the cent, and each tenant's total was within
  three cents of a separate floating-point model's. The later letters went to the right tenants,
  with the right payments.
- A smallest payment equal to a payment, a cent above it, negative, null, huge and with three
  decimals. Repeated and misspelled fields, ids typed another way, a claim decided twice, odd names
  and dates, no claims and no outages. Each was divided rightly or refused with its reason.
- A file that's empty, cut short, doubled or starts with a byte-order mark, a full disk, and wrong
  values of `--round` and `--tenant`.
- Closing with `{}` among 4 to 1,000 tenants, with many ties, and the library from another project.
- 10,000 tenants with 100 later rounds, which took 26 s and 570 MB.

### For the owner to decide

The worst is first. "Birch Court" is the case in src/small_payments.tests.

1. **A skipped tenant can lose the money for good.** NOTES.md says that it isn't set aside, but
   mentions only an odd cent. In Birch Court, set the cap to $4,000, and put Eve Eng in apartment 2
   and household Abara. Reject C-4 with a smallest payment of $100, then reject C-5, and end with
   `{}`. Cy Cole's $91.75 is skipped, and he later gets only $20.64 of it. He ends with $640.00
   where he'd have had $711.11, and Ben Bell gets the difference. Nothing warns of it. This follows
   the ticket. Should a skipped payment be kept for its tenant?
2. **A letter can give a false reason for paying nothing.** In Birch Court with no minimum, give Eve
   Eng a $20 receipt and a copy of her claim as C-6. Round 1 holds back $450.80 for her. Uphold C-5
   and reject C-6, with a smallest payment of $500. Her whole holdback goes to the court, although
   NOTES.md's first question suggests that an upheld claim's never does. Her letter says that C-5
   was upheld, shows $0.00 paid and $0.00 held, and says that the $20 "could not be repaid in full
   within the fund and the household cap". Both had room. Should the letter say that it was skipped?
3. **A small first payment is made, though the ticket says to skip each one.** In Birch Court,
   upholding C-4 with a smallest payment of $300 pays Dee Diaz $288.00. This is NOTES.md's first
   question, and is still open.
4. **Ending with `{}` can send a check for one cent,** with a letter, to a tenant who was never
   skipped. It did so in 11 of 150 generated cases of 116 tenants, with a smallest payment of $25.
   The closing letters also say that the round "follows decisions on contested claims".
5. **Three slips in the case file move money with no warning.** README.md gives the rule that each
   one breaks. Should the report catch any of them?
   - Deleting `smallest_payment` from a round that's been paid. In Birch Court, after
     `{"rejected": ["C-4"], "smallest_payment": 25}`, Cy Cole's $18 then counts as paid, so a
     closing `{}` never sends it.
   - A nickname. A second, uncontested claim by "Deedee Diaz" is paid half of Dee Diaz's holdback.
   - One receipt id on two of a tenant's expenses, with the same amount. A $60 heater and a $60
     motel are repaid as $60, and the report has no line on it.
6. **Outages entered a day at a time are slow.** With 1,000 tenants in 500 apartments, and five
   years' winters as 756 one-day outages, each round takes nearly 3 s. With 110 later rounds, a
   report took 314 s, against 6.5 s for the same report from six long outages. It isn't counted as a
   bug, since it takes all of those at once: 116 tenants with 13 later rounds took 4 s.
