path,alias
Price Lists,PRICEL~1
Price Lists\Coffee 2019.txt,COFFEE~3.TXT
Price Lists\Coffee 2020.txt,COFFEE~1.TXT
Trade ledger.txt,TRADEL~1.TXT
