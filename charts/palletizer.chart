# A conveyor offers cases of bottles to a robot, which stacks twelve on each pallet.
chart palletizer
sides conveyor robot
counter cases from 0 to 12

state idle
  robot owes within 5s if cases == 12
  conveyor says offer if cases < 12 -> offered
  conveyor says bye if cases < 12 -> closed
  robot says full if cases == 12 -> swapping
  robot says fault -> halting
  conveyor says status
  robot says status

state offered
  robot owes within 10s
  robot says picked -> idle with cases += 1
  robot says fault -> halting
  conveyor says status
  robot says status

state swapping
  conveyor owes within 60s
  conveyor says swapped -> idle with cases = 0
  conveyor says status
  robot says status

state halting
  conveyor owes within 2s
  conveyor says stopped -> halted
  conveyor says offer          # An offer may cross a fault, and is then void.
  conveyor says bye -> closed  # So may a goodbye, which stands.
  conveyor says status
  robot says status

state halted
  robot says ready -> idle
  conveyor says status
  robot says status

end closed
  robot says fault  # These two may cross the goodbye.
  robot says status
