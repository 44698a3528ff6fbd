{
  "members": {
    "Ann": [{"from": "2024-03-01"}],
    "Bob": [{"from": "2024-03-01", "through": "2027-06-30"}],
    "Cal": [{"from": "2027-02-10"}]
  },
  "credits_for": "2027-01-01",
  "credits": [
    {"member": "Bob", "network": "in", "amount": 100},
    {"member": "Ann", "network": "in", "amount": 300}
  ]
}
