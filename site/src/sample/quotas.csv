Rep,Q1 2026,Q2 2026,Q3 2026,Q4 2026
Amara Okafor,180000,200000,200000,230000
Ben Lindqvist,200000,220000,220000,255000
Carmen Ruiz,225000,250000,250000,290000
Dev Patel,180000,200000,200000,230000
Elena Petrova,225000,250000,250000,290000
Farid Haddad,180000,200000,200000,230000
Grace Kim,145000,160000,160000,185000
Hugo Martin,145000,160000,160000,185000
Imani Brooks,160000,180000,180000,205000
Jonas Weber,145000,160000,160000,185000
Keiko Tanaka,180000,200000,200000,230000
Liam Doyle,200000,220000,220000,255000
