{
  "title": "Tenants of 410 Alder Street v. Harbor Holdings",
  "plan": {
    "fund": 24000.00,
    "minimum_award": 1000.00,
    "household_cap": 12000.00,
    "from": "2025-01-01",
    "to": "2025-12-31",
    "points_per_month": { "no_heat": 10, "no_water": 8, "no_heat_or_water": 15 }
  },
  "outages": [
    { "apartments": ["1A", "2B", "3C"], "condition": "no_heat", "from": "2025-01-01", "to": "2025-02-28" },
    { "apartments": ["1A"], "condition": "no_heat", "from": "2025-02-01", "to": "2025-03-31" },
    { "apartments": ["1A"], "condition": "no_water", "from": "2025-03-01", "to": "2025-04-30" },
    { "apartments": ["3C"], "condition": "no_water", "from": "2025-09-01", "to": "2025-09-03" }
  ],
  "claims": [
    {
      "id": "C-1", "tenant": "Maria Alvarez", "household": "Alvarez",
      "tenancies": [{ "apartment": "1A", "from": "2019-06-01" }],
      "expenses": [{ "receipt": "R-1", "amount": 850.00, "description": "Motel, five nights" }]
    },
    {
      "id": "C-2", "tenant": "Luis Alvarez", "household": "Alvarez",
      "tenancies": [{ "apartment": "1A", "from": "2025-02-01" }]
    },
    {
      "id": "C-3", "tenant": "Dana Brooks", "household": "Brooks",
      "tenancies": [{ "apartment": "2B", "from": "2023-09-01", "to": "2025-08-31" }],
      "expenses": [{ "receipt": "R-2", "amount": 120.50, "description": "Space heater" }]
    },
    {
      "id": "C-4", "tenant": "Wei Chen", "household": "Chen", "contested": true,
      "tenancies": [{ "apartment": "2B", "from": "2025-02-01", "to": "2025-08-31" }],
      "expenses": [{ "receipt": "R-2", "amount": 120.50, "description": "Space heater" }]
    },
    {
      "id": "C-5", "tenant": "Sam Okafor", "household": "Okafor",
      "tenancies": [{ "apartment": "3C", "from": "2025-07-01" }]
    },
    {
      "id": "C-6", "tenant": "MARIA ALVAREZ", "household": "Alvarez",
      "tenancies": [{ "apartment": "1a", "from": "2025-01-01", "to": "2025-06-30" }],
      "expenses": [
        { "receipt": "R-1", "amount": 850.00, "description": "Motel" },
        { "receipt": "R-3", "amount": 64.20, "description": "Bottled water" }
      ]
    }
  ]
}
