{"address": "/", "title": "Loose tea from Bristol | Quay Tea", "text": "Shop Journal About. Small harvests, chosen in person and posted the same day. Made in Bristol.", "links": ["/", "/about/", "/contact/", "/shop/lapsang/"]}
{"address": "/contact/", "title": "Contact us | Quay Tea", "text": "Shop Journal About. Telephone between nine and five, or write to the counter. The ferry stops outside. Made in Bristol.", "links": ["/", "/about/", "/contact/"]}
{"address": "/about/", "title": "About us | Quay Tea", "text": "Shop Journal About. Ann founded the business in 1998, after ten years as a buyer at the Calcutta auctions. Bo blends every batch by hand, and hosts our Saturday tastings upstairs. Cy packs the parcels, and delivers local orders by cargo bicycle. Made in Bristol.", "links": ["/", "/about/", "/contact/"]}
{"address": "/shop/lapsang/", "title": "Lapsang souchong | Quay Tea", "text": "Shop Journal About. Dried over pinewood fires in Fujian, this black tea tastes of smoke and resin. Made in Bristol.", "links": ["/", "/about/", "/contact/", "/journal/storing-leaves/"]}
{"address": "/shop/iron-kettle/", "title": "Morioka iron kettle | Quay Tea", "text": "Shop Journal About. Cast in iron at Morioka, this kettle keeps water hot for an hour and lasts for generations. Made in Bristol.", "links": ["/", "/about/", "/contact/", "/journal/hard-water/"]}
{"address": "/trade/", "title": "Trade accounts | Quay Tea", "text": "Shop Journal About. We supply restaurants and offices. Ask for samples and a price list. Made in Bristol.", "links": ["/", "/about/", "/contact/"]}
{"address": "/guides/brewing/", "title": "How to brew | Quay Tea", "text": "Shop Journal About. Green wants seventy degrees and two minutes. Oolong likes it hotter, and gives five infusions. Black needs a rolling boil. Made in Bristol.", "links": ["/", "/about/", "/contact/", "/journal/hard-water/"]}
{"address": "/blog/newsletter.html", "title": "Newsletter | Quay Tea", "text": "Shop Journal About. Sign up for one letter a month. Made in Bristol.", "links": ["/", "/about/", "/contact/"]}
{"address": "/journal/first-flush/", "title": "The first flush is in | Quay Tea", "text": "Shop Journal About. Spring leaves from Darjeeling arrived by air on Tuesday. Frost made the harvest small, but muscatel and bright. Made in Bristol.", "links": ["/", "/about/", "/contact/"]}
{"address": "/journal/hard-water/", "title": "Brewing with hard water | Quay Tea", "text": "Shop Journal About. Limescale dulls a delicate cup and leaves a film on top. A charcoal filter jug is the cheapest cure. Made in Bristol.", "links": ["/", "/about/", "/contact/"]}
{"address": "/journal/cold-brew/", "title": "Cold brew overnight | Quay Tea", "text": "Shop Journal About. Leave ten grams of sencha in a litre bottle in the fridge, and strain it at breakfast. It never turns bitter. Made in Bristol.", "links": ["/", "/about/", "/contact/"]}
{"address": "/journal/storing-leaves/", "title": "Storing loose leaves | Quay Tea", "text": "Shop Journal About. Light, damp and kitchen smells spoil leaves within weeks. Use an airtight tin, away from the spice rack. Made in Bristol.", "links": ["/", "/about/", "/contact/"]}
{"address": "/journal/yunnan-trip/", "title": "Three weeks in Yunnan | Quay Tea", "text": "Shop Journal About. We rode buses between mountain villages, and watched families press pu-erh into cakes under stone weights. Made in Bristol.", "links": ["/", "/about/", "/contact/"]}
