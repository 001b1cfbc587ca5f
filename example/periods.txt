# Made-up periods. Take real ones from the label, or from your vet.
birth 4d
medicine penicillin 96h
