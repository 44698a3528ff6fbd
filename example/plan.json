{
  "from": "2027-01-01",
  "through": "2027-12-31",
  "networks": {
    "in": {
      "deductible": {"individual": 500, "family": 1200},
      "coinsurance_percent": 20,
      "ceiling": {"individual": 2000, "family": 4000}
    },
    "out": {
      "deductible": {"individual": 1000, "family": 2000},
      "coinsurance_percent": 40
    }
  }
}
