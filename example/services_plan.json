{
  "from": "2027-01-01",
  "through": "2027-12-31",
  "networks": {
    "in": {
      "deductible": {"individual": 500, "family": 1200},
      "coinsurance_percent": 20,
      "ceiling": {"individual": 2000, "family": 4000},
      "services": {
        "preventive": {"skips_deductible": true, "copay": 0, "coinsurance_percent": 0},
        "office": {"skips_deductible": true, "copay": 30, "coinsurance_percent": 0, "visits": 2},
        "emergency": {"skips_deductible": false, "copay": 250, "coinsurance_percent": 20},
        "drug": {"skips_deductible": true, "copay": 10, "coinsurance_percent": 25}
      }
    },
    "out": {
      "deductible": {"individual": 1000, "family": 2000},
      "coinsurance_percent": 40
    }
  }
}
