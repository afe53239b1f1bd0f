City | -5 | 19 | Harbor bridge shut for a month after inspectors find cracked girder | Twelve thousand daily crossings move to the ring road from tonight, and the city will run a free foot ferry every twenty minutes until repairs are done.
City | -1 | 23 | Free ferry will leave from the old fish market | Two boats have been borrowed from the island line. Bicycles are welcome outside rush hour.
Business | -2 | 22 | Cannery site sold to a builder of wind turbines | The buyer promises 140 jobs within two years, and will keep the brick chimney.
City | -3 | 21 | Night buses return to the east side | Route 9 will run hourly until 3 a.m., after a petition by hospital staff.
City | -6 | 30 | Library drops its fines, and 2,000 books come home | One atlas had been out since 1988. Its borrower left a note and a box of chocolates.
City | -8 | 12 | School lunches to be cooked on site again | Six kitchens reopen in the fall, eleven years after they were closed.
City | -10 | 26 | Volunteers count a record 61 seals on the bar | Cleaner water and a quiet winter get the credit.
City | -12 | 8 | Water main work closes Alder Street | Shops stay open, and the sidewalk on the north side is clear.
Sport | -3 | 7 | Mariners snatch a late draw in the rain | A header in the 93rd minute keeps them two points clear of the drop.
Sport | -7 | 10 | Rowing club's eight sets a course record | The crew took four seconds off a time that had stood for thirty years.
Sport | -9 | 14 | At 71, a retired pilot enters her first marathon | She began running when the bus stop moved.
Business | -4 | 30 | Oyster growers report their best season in a decade | Prices at the dock are steady, for now.
Business | -7 | 28 | The last video store becomes a repair café | The owner is keeping the sign, and about 900 westerns.
Business | -11 | 36 | Market stall rents frozen until next spring | Traders had warned that a third of them would leave.
Culture | -4 | 44 | Lost mural turns up behind a post office wall | It shows the fleet of 1936, and one unexplained goat.
Culture | -6 | 40 | Review: a Tempest staged in a dry dock | The acoustics are wild, and so is the Ariel.
Culture | -13 | 50 | Shanty festival adds a third day | Organizers expect eighteen choirs, one of them from Brittany.
City | 5 | 29 | Council budget puts the sea wall first | The plan, released this hour, spends a fifth of all new money on flood defenses.
Sport | 17 | 41 | Mariners name their new coach | She returns to the club where she made 212 appearances.
Culture | 9 | 57 | Harbor Prize goes to a first novel | The judges called it "a ghost story with excellent tide tables".
City | -20 | -2 | Gale warning for the outer harbor | Small boats should stay in until the wind drops.
