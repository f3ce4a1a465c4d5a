# Notes

## Open questions about the spec

The spec is silent on these, and each one moves money. The office should read them beside the
agreed plan.

1. **Do the minimum and the cap count repaid expenses?** Here both do. They apply to the whole
   award, so no household ever receives more than the cap.
2. **Is the minimum a floor, or a flat payment with shares on top?** Here it's a floor. It only
   raises the awards that would fall below it.
3. **What if the expenses alone exceed the fund?** Here everyone is repaid the same fraction.
   Expenses are never cut to let the fund afford the minimums: those are reported instead.
4. **What if the caps leave money that nobody may receive?** Here that's reported and nothing is
   awarded, since awards and holdbacks couldn't equal the fund.
5. **What is a household?** Here it's whatever the caseworker enters on the claim. Roommates may be
   separate households, and a household may move between apartments.
6. **What makes two claims duplicates?** Here, the same tenant's name.
7. **What happens when a contested claim is rejected?** The spec has no second round, so there's
   none here. Removing the claim and running again divides the whole fund afresh, with no memory of
   what has been paid.

## Rules that must always hold

1. Awards and holdbacks equal the fund to the cent.
2. An apartment's hardship on a given day counts only once, however many people claim it.
3. Nobody gains by filing twice, and no receipt is repaid twice.
4. No household gets more than the cap, and the money above it is shared again.
5. Every tenant gets at least the minimum. If that can't be afforded, it's reported and nothing is
   awarded.
6. Expenses are repaid before anything is shared by hardship points.
7. Nothing is paid on a contested claim, and what it would receive is held back.
