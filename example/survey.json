{"name": "Household visits, March 2025", "usage_by_age": [0.78, 0.62, "31/60", 0.4]}
