{"address": "/", "title": "Welcome - Quay Tea", "text": "Home Blog Contact. Fine loose tea by post, and from our harbourside counter. Quay Tea Ltd, 12 Quay Street.", "links": ["/", "/contact.html", "/item.php?id=1", "/blog/christmas-hours.html"], "visits": 9100}
{"address": "/contact.html", "title": "Contact - Quay Tea", "text": "Home Blog Contact. Telephone between nine and five, or write to the counter. Parking is behind the chandlery. Quay Tea Ltd, 12 Quay Street.", "links": ["/", "/contact.html"], "visits": 1200}
{"address": "/team/ann.html", "title": "Ann - Quay Tea", "text": "Home Blog Contact. Ann founded the business in 1998, after ten years as a buyer at the Calcutta auctions. Quay Tea Ltd, 12 Quay Street.", "links": ["/", "/contact.html"], "visits": 140}
{"address": "/team/bo.html", "title": "Bo - Quay Tea", "text": "Home Blog Contact. Bo blends every batch by hand, and hosts our Saturday tastings upstairs. Quay Tea Ltd, 12 Quay Street.", "links": ["/", "/contact.html"], "visits": 90}
{"address": "/team/cy.html", "title": "Cy - Quay Tea", "text": "Home Blog Contact. Cy packs the parcels, and delivers local orders by cargo bicycle. Quay Tea Ltd, 12 Quay Street.", "links": ["/", "/contact.html"], "visits": 35}
{"address": "/item.php?id=1", "title": "Lapsang souchong - Quay Tea", "text": "Home Blog Contact. A black tea from Fujian, dried over pinewood fires until it tastes of smoke and resin. Quay Tea Ltd, 12 Quay Street.", "links": ["/", "/contact.html", "/blog/storing-leaves.html"], "visits": 860}
{"address": "/item.php?id=2", "title": "Iron kettle - Quay Tea", "text": "Home Blog Contact. Cast in iron at Morioka, this kettle keeps water hot for an hour and lasts for generations. Quay Tea Ltd, 12 Quay Street.", "links": ["/", "/contact.html", "/blog/hard-water.html"], "visits": 410}
{"address": "/item.php?id=3", "title": "Bamboo whisk - Quay Tea", "text": "Home Blog Contact. Eighty tines cut from one stem whip matcha into a fine foam. Quay Tea Ltd, 12 Quay Street.", "links": ["/", "/contact.html"], "visits": 655}
{"address": "/wholesale.html", "title": "Wholesale - Quay Tea", "text": "Home Blog Contact. Cafes and hotels can order by the kilo, with monthly invoices. Quay Tea Ltd, 12 Quay Street.", "links": ["/", "/contact.html"], "visits": 320}
{"address": "/blog/christmas-hours.html", "title": "Christmas hours - Quay Tea", "text": "Home Blog Contact. We close at noon on the 24th, and reopen after New Year. Quay Tea Ltd, 12 Quay Street.", "links": ["/", "/contact.html"], "visits": 48}
{"address": "/blog/brewing-guide.html", "title": "Brewing guide - Quay Tea", "text": "Home Blog Contact. Green wants seventy degrees and two minutes. Oolong likes it hotter, and gives five infusions. Quay Tea Ltd, 12 Quay Street.", "links": ["/", "/contact.html", "/blog/hard-water.html"], "visits": 2300}
{"address": "/blog/newsletter.html", "title": "Newsletter - Quay Tea", "text": "Home Blog Contact. Sign up for one letter a month. Quay Tea Ltd, 12 Quay Street.", "links": ["/", "/contact.html"], "visits": 75}
{"address": "/blog/first-flush.html", "title": "The first flush is in - Quay Tea", "text": "Home Blog Contact. Spring leaves from Darjeeling arrived by air on Tuesday. Frost made the harvest small, but muscatel and bright. Quay Tea Ltd, 12 Quay Street.", "links": ["/", "/contact.html"], "visits": 510}
{"address": "/blog/hard-water.html", "title": "Brewing with hard water - Quay Tea", "text": "Home Blog Contact. Limescale dulls a delicate cup and leaves a film on top. A charcoal filter jug is the cheapest cure. Quay Tea Ltd, 12 Quay Street.", "links": ["/", "/contact.html"], "visits": 730}
{"address": "/blog/cold-brew.html", "title": "Cold brew overnight - Quay Tea", "text": "Home Blog Contact. Leave ten grams of sencha in a litre bottle in the fridge, and strain it at breakfast. It never turns bitter. Quay Tea Ltd, 12 Quay Street.", "links": ["/", "/contact.html"], "visits": 1900}
{"address": "/blog/storing-leaves.html", "title": "Storing loose leaves - Quay Tea", "text": "Home Blog Contact. Light, damp and kitchen smells spoil leaves within weeks. Use an airtight tin, away from the spice rack. Quay Tea Ltd, 12 Quay Street.", "links": ["/", "/contact.html"], "visits": 280}
{"address": "/blog/yunnan-trip.html", "title": "Three weeks in Yunnan - Quay Tea", "text": "Home Blog Contact. We rode buses between mountain villages, and watched families press pu-erh into cakes under stone weights. Quay Tea Ltd, 12 Quay Street.", "links": ["/", "/contact.html"], "visits": 160}
