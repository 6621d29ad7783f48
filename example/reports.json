{
  "reports": [
    {"name": "liquidity", "cadence": "daily", "feeds": ["cash", "fx"],
     "first_date": "2027-01-04", "command": ["./report"]},
    {"name": "capital", "cadence": "monthly", "feeds": ["cash"],
     "first_date": "2027-01-01", "command": ["./report"], "timeout": "2h"},
    {"name": "risk", "cadence": {"rolling": 3}, "feeds": ["fx"],
     "first_date": "2027-01-04", "command": ["./report"]}
  ]
}
