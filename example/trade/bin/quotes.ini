[Files]
Ledger=..\TRADEL~1.TXT
LastYear=D:\TRADE\PRICEL~1\COFFEE~3.TXT
ThisYear=D:\TRADE\PRICEL~1\COFFEE~1.TXT
