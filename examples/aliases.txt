433 = A898 PA = 1956 PC  # Eros
99942 = 2004 MN4         # Apophis
2007 TA418
