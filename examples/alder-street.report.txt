Tenants of 410 Alder Street v. Harbor Holdings

Tenant         Household  Points  Expenses      Award  Held back  Notes
Luis Alvarez   Alvarez     16.50     $0.00  $4,253.85      $0.00  at cap
Maria Alvarez  Alvarez     26.50   $914.20  $7,746.15      $0.00  at cap
Dana Brooks    Brooks      15.00    $60.25  $8,219.88      $0.00
Wei Chen       Chen         5.00    $60.25      $0.00  $2,780.12  contested
Sam Okafor     Okafor       0.80     $0.00  $1,000.00      $0.00  minimum

Awards     $21,219.88
Held back   $2,780.12
Fund       $24,000.00

To check before letters go out:
- Claims C-1, C-6 were merged as one tenant, Maria Alvarez.
- Receipt R-2 was split among Dana Brooks, Wei Chen.
