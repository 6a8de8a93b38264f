Artikel;Preis;Rabatt
A;12,50 €;5%
B;1.200,00 €;20 %
