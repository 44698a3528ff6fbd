{
  "members": {
    "Ann": [{"from": "2024-03-01"}],
    "Bob": [{"from": "2024-03-01", "through": "2027-06-30"}],
    "Cal": [{"from": "2027-02-10"}]
  },
  "claims": [
    {"member": "Ann", "date": "2027-03-02", "network": "in", "service": "preventive", "amount": 240},
    {"member": "Ann", "date": "2027-03-02", "network": "in", "service": "office", "amount": 150},
    {"member": "Ann", "date": "2027-03-02", "network": "in", "service": "office", "amount": 0},
    {"member": "Ann", "date": "2027-03-02", "network": "out", "service": "office", "amount": 150},
    {"member": "Ann", "date": "2027-03-02", "network": "in", "service": "office", "amount": 150},
    {"member": "Ann", "date": "2027-03-02", "network": "in", "service": "office", "amount": 150},
    {"member": "Bob", "date": "2027-07-08", "network": "in", "service": "office", "amount": 150},
    {"member": "Cal", "date": "2027-03-02", "network": "in", "service": "office", "amount": 150},
    {"member": "Ann", "date": "2027-03-02", "network": "in", "amount": 1000}
  ]
}
