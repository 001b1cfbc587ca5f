# Made-up periods. Take real ones from the label, or from your vet.
birth 4d
medicine penicillin 96h

# Change the offset when the clocks change.
milkings 05:30 16:30 +01:00
