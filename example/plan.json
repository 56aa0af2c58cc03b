{
  "first_day": "2026-10-01",
  "last_day": "2026-12-31",
  "quota": 200000,
  "base_rate": 5,
  "levels": [
    { "quota_percent": 100, "rate": 8 },
    { "quota_percent": 150, "rate": 12 }
  ],
  "later_years_percent": 25
}
