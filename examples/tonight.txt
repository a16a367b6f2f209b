# Targets for tonight
2007 TA418
1956 PC
K07Tf8A
2004 MN4
00433  # Eros
K07TF8A
2007 TZ3
1998 SI
