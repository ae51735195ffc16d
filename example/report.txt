17 old pages: 2 at the same address, 13 redirected by 9 rules, 2 unmatched.

Rules (the first that fits applies):
  /blog/brewing-guide.html    -> /guides/brewing/
  /blog/christmas-hours.html  no redirect: unmatched
  /blog/newsletter.html       no redirect: on the new site
  /contact.html               -> /contact/
  /item.php?id=1              -> /shop/lapsang/
  /item.php?id=2              -> /shop/iron-kettle/
  /wholesale.html             -> /trade/
  /blog/*.html                -> /journal/*/
  /team/*.html                -> /about/

Unmatched pages, by past visits:
  655  /item.php?id=3              Bamboo whisk - Quay Tea     too little in common
   48  /blog/christmas-hours.html  Christmas hours - Quay Tea  too little in common
