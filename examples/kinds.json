{
  "kinds": [
    {
      "name": "Theft",
      "claim_counts": [
        {"claims": 0, "odds": 10},
        {"claims": 1, "odds": 25},
        {"claims": 2, "odds": 27},
        {"claims": 3, "odds": 20},
        {"claims": 4, "odds": 11},
        {"claims": 5, "odds": 5},
        {"claims": 6, "odds": 2}
      ],
      "claim_sizes": [
        {"size": 1000, "odds": 50},
        {"size": 3000, "odds": 30},
        {"size": 8000, "odds": 15},
        {"size": 20000, "odds": 5}
      ]
    },
    {
      "name": "Fire",
      "claim_counts": [
        {"claims": 0, "odds": 900},
        {"claims": 1, "odds": 95},
        {"claims": 2, "odds": 5}
      ],
      "claim_sizes": [
        {"size": 20000, "odds": 60},
        {"size": 100000, "odds": 32},
        {"size": 400000, "odds": 6},
        {"size": 900000, "odds": 2}
      ]
    },
    {
      "name": "Flood",
      "claim_counts": [
        {"claims": 0, "odds": 970},
        {"claims": 1, "odds": 29},
        {"claims": 2, "odds": 1}
      ],
      "claim_sizes": [
        {"size": 40000, "odds": 45},
        {"size": 150000, "odds": 30},
        {"size": 400000, "odds": 25}
      ]
    }
  ],
  "bad_year_one_in": 100,
  "risk_limit": 100000,
  "quotes": [
    {
      "name": "Alder",
      "premium": 14000,
      "annual_limit": 500000,
      "cover": [
        {"kind": "Theft", "deductible": 5000, "claim_limit": 20000, "annual_limit": 30000},
        {"kind": "Fire", "deductible": 25000, "claim_limit": 400000, "annual_limit": 500000},
        {"kind": "Flood", "deductible": 0, "claim_limit": 0, "annual_limit": 0}
      ]
    },
    {
      "name": "Birch",
      "premium": 22000,
      "annual_limit": 600000,
      "cover": [
        {"kind": "Theft", "deductible": 2000, "claim_limit": 20000, "annual_limit": 40000},
        {"kind": "Fire", "deductible": 10000, "claim_limit": 500000, "annual_limit": 600000},
        {"kind": "Flood", "deductible": 25000, "claim_limit": 100000, "annual_limit": 100000}
      ]
    },
    {
      "name": "Cedar",
      "premium": 33000,
      "annual_limit": 1000000,
      "cover": [
        {"kind": "Theft", "deductible": 1000, "claim_limit": 20000, "annual_limit": 100000},
        {"kind": "Fire", "deductible": 5000, "claim_limit": 1000000, "annual_limit": 1000000},
        {"kind": "Flood", "deductible": 10000, "claim_limit": 400000, "annual_limit": 400000}
      ]
    }
  ]
}
