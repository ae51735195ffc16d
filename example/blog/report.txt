7 old pages: 0 at the same address, 5 redirected by 5 rules, 2 unmatched.

Rules (the first that fits applies):
  /2021/11/30/cups/   -> /journal/porcelain/
  /2021/12/24/hours/  no redirect: unmatched
  /{n}/{n}/{n}/*/     -> /journal/*/ (by hand)
  /print/*.html       no redirect (by hand)
  /tag/*/             -> /journal/ (by hand)

Unmatched pages, by past visits:
  40  /2021/12/24/hours/  Christmas hours  nothing like it
   2  /print/tea.html     Tea              left unmatched by hand
