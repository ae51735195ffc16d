// What the command does with pages and folders that are marked `gone`.
import server/scenarios { CommandResult }
import ./runner { refused, run_on }

with scenarios

test "a page that adds parameters to a gone address is judged by itself" {
  old_sheet = """
    address,title,text,visits
    /item.php,Items,catalogue listing browse,8
    /item.php?id=1,Kettle,cast iron kettle enamel lining trivet,20
    /item.php?id=2,Whisk,bamboo prongs matcha froth,9
    """

  new_sheet = """
    address,title,text
    /,Home,welcome
    /shop/kettle/,Kettle,cast iron kettle enamel lining trivet
    """

  lines = """
    /item.php gone
    """

  stdout = """
    3 old pages: 0 at the same address, 1 redirected by 3 rules, 2 unmatched.

    Rules (the first that fits applies):
      /item.php?id=1  -> /shop/kettle/
      /item.php?id=2  no redirect: unmatched
      /item.php       gone

    Unmatched pages, by past visits:
      9  /item.php?id=2  Whisk  nothing like it
      8  /item.php       Items  gone by hand

    """

  expect run_on(old_sheet, new_sheet, lines) == CommandResult { stdout }
}

test "a page that's gone comes before the rule that's found for its folder" {
  old_sheet = """
    address,title,text,visits
    /blog/oak.html,Oak,acorn tannin quartersawn medullary,10
    /blog/ash.html,Ash,pale springy handles dieback,20
    /blog/elm.html,Elm,interlocked coffins waterproof burr,30
    /blog/yew.html,Yew,longbow poisonous churchyard orange,40
    /blog/fir.html,Fir,douglas resin beams softwood,50
    """

  new_sheet = """
    address,title,text
    /journal/oak/,Oak,acorn tannin quartersawn medullary
    /journal/ash/,Ash,pale springy handles dieback
    /journal/elm/,Elm,interlocked coffins waterproof burr
    /journal/yew/,Yew,longbow poisonous churchyard orange
    /journal/fir/,Fir,douglas resin beams softwood
    """

  lines = """
    /blog/yew.html gone
    """

  stdout = """
    5 old pages: 0 at the same address, 4 redirected by 2 rules, 1 unmatched.

    Rules (the first that fits applies):
      /blog/yew.html  gone
      /blog/*.html    -> /journal/*/

    Unmatched pages, by past visits:
      40  /blog/yew.html  Yew  gone by hand

    """

  expect run_on(old_sheet, new_sheet, lines) == CommandResult { stdout }
}

test "a page needs no row of its own in a folder that's gone" {
  old_sheet = """
    address,title,text,visits
    /about.html,About,joinery workshop oak ash harbour founded,90
    /offer.html,Spring offer,voucher discount march april ends,30
    /pills/cheap/,Cheap pills,pharmacy tablets order,7
    /pills/fast/now/,Fast pills,overnight shipping,12
    """

  new_sheet = """
    address,title,text
    /,Home,welcome
    /about/,About,joinery workshop oak ash harbour founded
    """

  lines = """
    /offer.html gone
    /pills/*/ gone
    /pills/cheap/ gone
    """

  stdout = """
    4 old pages: 0 at the same address, 1 redirected by 3 rules, 3 unmatched.

    Rules (the first that fits applies):
      /about.html  -> /about/
      /offer.html  gone
      /pills/*/    gone (by hand)

    Unmatched pages, by past visits:
      30  /offer.html       Spring offer  gone by hand
      12  /pills/fast/now/  Fast pills    gone by hand
       7  /pills/cheap/     Cheap pills   gone by hand

    """

  expect run_on(old_sheet, new_sheet, lines) == CommandResult { stdout }
}

test "a root folder that's gone gets the note, and deeper pairings come first" {
  old_sheet = """
    address,title,visits
    /cart.asp,Cart,6
    /help/returns.asp,Returns,4
    /print/terms.asp,Terms,2
    """

  new_sheet = """
    address
    /
    /support/
    """

  lines = """
    /*.asp gone
    /help/*.asp /support/
    /print/*.asp -
    """

  stdout = """
    3 old pages: 0 at the same address, 1 redirected by 3 rules, 2 unmatched.
    Note: /*.asp spans the whole site. Check that the new listing has every such address, even those that no page links to.

    Rules (the first that fits applies):
      /help/*.asp   -> /support/ (by hand)
      /print/*.asp  no redirect (by hand)
      /*.asp        gone (by hand)

    Unmatched pages, by past visits:
      6  /cart.asp         Cart   gone by hand
      2  /print/terms.asp  Terms  left unmatched by hand

    """

  expect run_on(old_sheet, new_sheet, lines) == CommandResult { stdout }
}

const offers_sheet: Str = """
  address,visits
  /offer.html,30
  /sale/2019/lamps/,5
  /sale/2019/rugs/,4
  /sale/2020/chairs/,3
  """

const shop_sheet: Str = "address\n/\n/shop/\n"

const offer_lines: Str = """
  /offer.html gone
  /sale/\{n}/*/ gone
  /sale/2019/rugs/ -
  /sale/2020/chairs/ /shop/
  /go.php?to=pills gone
  """

const offer_summary: Str =
  "5 old pages: 0 at the same address, 1 redirected by 5 rules, 4 unmatched.\n"

test "the pairs say which pages are gone by hand" {
  stdout = """
    old,new,verdict,visits,closest,wording,name,neighbors,runner_up
    "/go.php?to=pills","","gone by hand","0","","","","",""
    "/offer.html","","gone by hand","30","","","","",""
    "/sale/2019/lamps/","","gone by hand","5","","","","",""
    "/sale/2019/rugs/","","left unmatched by hand","4","","","","",""
    "/sale/2020/chairs/","/shop/","paired by hand","3","","","","",""

    """

  expect run_on(offers_sheet, shop_sheet, offer_lines, format: "pairs")
    == CommandResult { stdout, stderr: offer_summary }
}

test "Apache's rules for pages that are gone" {
  stdout = """
    # For Apache 2.4. Put these at the top of the site's .htaccess.
    RewriteEngine On

    RewriteCond %\{THE_REQUEST} ^\\S+\\s/go\\.php\\?to=pills(?:&\\S*)?\\s
    RewriteRule ^ - [G]

    RewriteCond %\{THE_REQUEST} ^\\S+\\s/offer\\.html(?:\\?\\S*)?\\s
    RewriteRule ^ - [G]

    RewriteCond %\{THE_REQUEST} ^\\S+\\s/sale/2019/rugs/(?:\\?\\S*)?\\s
    RewriteRule ^ - [S=2]

    RewriteCond %\{THE_REQUEST} ^\\S+\\s/sale/2020/chairs/(?:\\?\\S*)?\\s
    RewriteRule ^ /shop/ [R=301,L,NE]

    RewriteCond %\{THE_REQUEST} ^\\S+\\s/sale/[0-9]+/((?:[^/?\\s\\x5c]+/)*[^/?\\s\\x5c]+)/(?:\\?\\S*)?\\s
    RewriteRule ^ - [G]

    """

  expect run_on(offers_sheet, shop_sheet, offer_lines, format: "apache")
    == CommandResult { stdout, stderr: offer_summary }
}

test "nginx's rules for pages that are gone" {
  stdout = """
    # For nginx. Include this in the server block, after its own rewrite and set lines.
    if ($request_uri ~ "^/go\\.php\\?to=pills(?:&\\S*)?$") \{ return 410; }
    if ($request_uri ~ "^/offer\\.html(?:\\?\\S*)?$") \{ return 410; }
    if ($request_uri ~ "^/sale/2019/rugs/(?:\\?\\S*)?$") \{ break; }
    if ($request_uri ~ "^/sale/2020/chairs/(?:\\?\\S*)?$") \{ return 301 "/shop/$is_args$args"; }
    if ($request_uri ~ "^/sale/[0-9]+/((?:[^/?\\s\\x5c]+/)*[^/?\\s\\x5c]+)/(?:\\?\\S*)?$") \{ return 410; }

    """

  expect run_on(offers_sheet, shop_sheet, offer_lines, format: "nginx")
    == CommandResult { stdout, stderr: offer_summary }
}

test "the same old address with gone and with - is refused" {
  lines = "/offer.html gone\n/offer.html gone\n/sale/*/ gone\n/sale/*/ -\n"
  expect run_on(offers_sheet, shop_sheet, lines, format: "report")
    == refused(1, "manual.txt, line 4: an earlier line pairs /sale/*/ differently")
}
