// Reads claims from JSON, so that a bad one is a failure and not a panic.
import deductibles { Claim }
import json { Json }

// A Claim can't be read by itself, so it goes in a record of the caller's own.
data ClaimsFile { claims: List<Claim> }

ClaimsFile is Json

fn print_claims(source: Str) {
  file = json.decode_strict<ClaimsFile>(source) catch e {
    Console.print("{e.path}: {e.reason}")
    return
  }

  for filed in file.claims { Console.print("{filed.member} claims {filed.amount}.") }
}

fn main() {
  print_claims(
    `{"claims": [{"member": "Ann", "date": "2027-03-02", "network": "in", "amount": 1}]}`
  )
  print_claims(
    `{"claims": [{"member": "Ann", "date": "2027-03-02", "network": "in", "amount": -1}]}`
  )
}
