{
  "name": "Lakeside Clean Cooking",
  "currency": "USD",
  "stoves": {
    "formula": "min(usage, 0.9) * wood_saved * 0.97^age * non_renewable * co2_per_tonne * (1 - leakage)",
    "parameters": {"wood_saved": 2, "non_renewable": 0.8, "co2_per_tonne": 1.75, "leakage": 0.05},
    "life_years": 5,
    "batches": [
      {"id": "north", "installed": "2022-01-01", "stoves": 2000},
      {"id": "south", "installed": "2023-07-01", "stoves": 1500, "parameters": {"wood_saved": 2.4}}
    ]
  },
  "issues": [
    {"year": 2022, "credits": 4780, "reserve": 240},
    {"year": 2023, "credits": 6800, "reserve": 340},
    {"year": 2024, "credits": 5900, "reserve": 300}
  ],
  "future_years": [2025],
  "sales": [
    {"id": "A-1", "buyer": "Alder Air", "year": 2022, "credits": 3000, "price": 8.50, "accepts": [2023, 2024]},
    {"id": "B-1", "buyer": "Birch Bank", "year": 2022, "credits": 1500, "price": 9.00, "accepts": [2022, 2023]},
    {"id": "A-2", "buyer": "Alder Air", "year": 2023, "credits": 4800, "price": 7.25, "accepts": [2024, 2025]},
    {"id": "C-1", "buyer": "Cedar Foods", "year": 2023, "credits": 1600, "price": 7.00, "accepts": [2023],
     "if_not_replaced": "wait"},
    {"id": "D-1", "buyer": "Dune Travel", "year": 2024, "credits": 5000, "price": 6.00, "accepts": [2025]}
  ]
}
