Plans
  Panel LP-1, circuit 12: $296.00, leaving 3.50 V (2.92%)
    run 1: 50 ft, 12 AWG to 8 AWG copper, $132.50
    run 2: 30 ft, 14 AWG to 10 AWG copper, $74.40
    run 3: 45 ft, 14 AWG to 10 AWG copper, $89.10

Cost of the plans
  10 AWG copper: 75 ft, $73.50
  8 AWG copper: 50 ft, $87.50
  Labor: $135.00
  Total: $296.00
