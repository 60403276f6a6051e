// Has Python's ast read the scripts. steps.py answers the port.

pub data Unreadable { line: Size, reason: Text }

pub port Python {
  // Says why a script can't be parsed, or returns none if it can.
  check(source: [u8]) readonly -> Unreadable?
}
