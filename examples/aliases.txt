(433) Eros = A898 PA = 1956 PC
99942 Apophis (2004 MN4)
2007 TA418
