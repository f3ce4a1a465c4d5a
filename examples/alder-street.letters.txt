Tenants of 410 Alder Street v. Harbor Holdings
Claim C-2

Dear Luis Alvarez,

Your award from the settlement is $4,253.85.

    Expenses repaid         $0.00
    Share for hardship  $4,253.85
    Total award         $4,253.85

The time that we counted:
    Apartment 1A, 2025-02-01 to 2025-12-31
    28 days without heat
    30 days without water
    31 days with neither heat nor water
On 89 of those days you shared the apartment.
A shared day's points are split equally among everyone who claimed it.

The plan gives 10 points for a month without heat, 8 for a month
without water, and 15 for a month with neither. You have 16.50 points.
Your household's total is limited to the cap of $12,000.00.
Tenants of 410 Alder Street v. Harbor Holdings
Claims C-1, C-6

Dear Maria Alvarez,

Your award from the settlement is $7,746.15.

    Expenses repaid       $914.20
    Share for hardship  $6,831.95
    Total award         $7,746.15

We combined your claims, and counted each day and each receipt once.

Your documented expenses:
    Motel, five nights (receipt R-1)  $850.00
    Bottled water (receipt R-3)        $64.20

The time that we counted:
    Apartment 1A, 2025-01-01 to 2025-12-31
    59 days without heat
    30 days without water
    31 days with neither heat nor water
On 89 of those days you shared the apartment.
A shared day's points are split equally among everyone who claimed it.

The plan gives 10 points for a month without heat, 8 for a month
without water, and 15 for a month with neither. You have 26.50 points.
Your household's total is limited to the cap of $12,000.00.
Tenants of 410 Alder Street v. Harbor Holdings
Claim C-3

Dear Dana Brooks,

Your award from the settlement is $8,219.88.

    Expenses repaid        $60.25
    Share for hardship  $8,159.63
    Total award         $8,219.88

Your documented expenses:
    Space heater (receipt R-2), split 2 ways  $60.25

The time that we counted:
    Apartment 2B, 2025-01-01 to 2025-08-31
    59 days without heat
On 28 of those days you shared the apartment.
A shared day's points are split equally among everyone who claimed it.

The plan gives 10 points for a month without heat, 8 for a month
without water, and 15 for a month with neither. You have 15.00 points.
Each point is worth about $543.98.
Tenants of 410 Alder Street v. Harbor Holdings
Claim C-4

Dear Wei Chen,

Your claim is still contested, so nothing is being paid on it now.
We are holding back $2,780.12 until it is decided.

    Expenses repaid        $60.25
    Share for hardship  $2,719.87
    Total held back     $2,780.12

Your documented expenses:
    Space heater (receipt R-2), split 2 ways  $60.25

The time that we counted:
    Apartment 2B, 2025-02-01 to 2025-08-31
    28 days without heat
On 28 of those days you shared the apartment.
A shared day's points are split equally among everyone who claimed it.

The plan gives 10 points for a month without heat, 8 for a month
without water, and 15 for a month with neither. You have 5.00 points.
Each point is worth about $543.98.
Tenants of 410 Alder Street v. Harbor Holdings
Claim C-5

Dear Sam Okafor,

Your award from the settlement is $1,000.00.

    Expenses repaid                 $0.00
    To reach the minimum award  $1,000.00
    Total award                 $1,000.00

The time that we counted:
    Apartment 3C, 2025-07-01 to 2025-12-31
    3 days without water

The plan gives 10 points for a month without heat, 8 for a month
without water, and 15 for a month with neither. You have 0.80 points.
Your total was raised to the plan's minimum of $1,000.00.
