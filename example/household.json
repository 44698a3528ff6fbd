{
  "members": {
    "Ann": [{"from": "2024-03-01"}],
    "Bob": [{"from": "2024-03-01", "through": "2027-06-30"}],
    "Cal": [{"from": "2027-02-10"}]
  },
  "claims": [
    {"member": "Bob", "date": "2027-01-15", "network": "in", "amount": 450},
    {"member": "Ann", "date": "2027-03-02", "network": "in", "amount": 10000},
    {"member": "Cal", "date": "2027-04-20", "network": "out", "amount": 320.50},
    {"member": "Bob", "date": "2027-07-08", "network": "in", "amount": 200},
    {"member": "Cal", "date": "2027-08-11", "network": "in", "amount": 100}
  ]
}
