Order export

Ordered;Due;Customer;Postcode;Amount
13.01.2026;01.02.2026;"Müller; Söhne";01067;1.234,50
14.01.2026;02.03.2026;Stadtwerke;80331;89,90
15.01.2026;03.04.2026;Kiosk;10115;offen
16.01.2026;04.05.2026;Post;50667;3,00
17.01.2026;05.06.2026;Bahn;60311;120,00
Total;1.447,40
