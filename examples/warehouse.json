{
  "claim_counts": [
    {"claims": 0, "odds": 20},
    {"claims": 1, "odds": 30},
    {"claims": 2, "odds": 25},
    {"claims": 3, "odds": 15},
    {"claims": 4, "odds": 7},
    {"claims": 6, "odds": 3}
  ],
  "claim_sizes": [
    {"size": 2000, "odds": 55},
    {"size": 10000, "odds": 28},
    {"size": 40000, "odds": 12},
    {"size": 120000, "odds": 4},
    {"size": 300000, "odds": 1}
  ],
  "bad_year_one_in": 100,
  "risk_limit": 125000,
  "quotes": [
    {"name": "Alder", "premium": 14000, "deductible": 25000, "claim_limit": 100000, "annual_limit": 150000},
    {"name": "Birch", "premium": 27000, "deductible": 10000, "claim_limit": 250000, "annual_limit": 300000},
    {"name": "Cedar", "premium": 42000, "deductible": 1000, "claim_limit": 300000, "annual_limit": 600000}
  ]
}
