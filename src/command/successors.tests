// Which successors the command finds by itself.
import server/scenarios { CommandResult }
import ./runner { nginx_config, run_on }

with scenarios

test "products that differ only in color go to their copies, whatever each site's footer" {
  blurbs = [
    (
      "teapot",
      "Thrown by hand from Cornish stoneware clay, fired twice, then dipped in our own ash glaze. Holds one litre, enough to fill four large mugs. Its wide spout never drips, its lid locks while you pour, and a removable steel basket gives loose leaves room to open. Safe for dishwashers though best rinsed gently. Every piece differs slightly, bears the maker's stamp underneath, and comes packed with straw inside a recycled box.",
    ),
    (
      "apron",
      "Cut out of heavy organic canvas woven near Bradford, washed until soft, sewn using waxed linen thread. Crossed straps spread weight over both shoulders, so nothing pulls on your neck during long shifts. Three deep pockets take pens, thermometer or phone; brass rivets strengthen each corner. Launder cool, hang outside, expect some fading as years pass. We mend tears free, whenever they happen, if posted back to us.",
    ),
    (
      "caddy",
      "Pressed tinplate with an inner seal that shuts out damp, light and kitchen smells. Stores two hundred grams, stacks neatly on narrow shelves, wipes clean, and has a slot for your own label.",
    ),
    (
      "tray",
      "Steam bent birch veneer under a tough matt lacquer, which shrugs off hot pots and spills. Raised edges stop cups sliding, cork feet protect tables, and it carries breakfast upstairs for two.",
    ),
  ]

  var old_sheet = "address,title,text\n", new_sheet = "address,title,text\n"
  for (product, blurb) in blurbs {
    for color in ["Red", "Blue"] {
      name = "{product}-{color.lower_ascii()}"
      old_sheet += "/p/{name}.html,{color} {product},\"{blurb} Telephone Falmouth 555012.\"\n"
      new_sheet += "/shop/{name}/,{color} {product},\"{blurb} Subscribe today.\"\n"
    }
  }

  stdout = """
    8 old pages: 0 at the same address, 8 redirected by 1 rule, 0 unmatched.

    Rules (the first that fits applies):
      /p/*.html  -> /shop/*/

    """

  expect run_on(old_sheet, new_sheet) == CommandResult { stdout }
}

test "posts go to their new pages, and not to the pictures that are named after them" {
  old_sheet = """
    address,title
    /blog/brewing-sencha.html,Brewing sencha
    /blog/seasoning-kettles.html,Seasoning kettles
    /blog/storing-oolong.html,Storing oolong
    """

  new_sheet = """
    address,title,text
    /journal/brewing-sencha/,Brewing sencha,Let boiled water cool for five minutes and pour it gently over two spoons of leaves. Wait sixty seconds before serving.
    /journal/seasoning-kettles/,Seasoning kettles,Simmer spent leaves in cast iron until a dark film forms inside. Dry the pot on low heat after every use.
    /journal/storing-oolong/,Storing oolong,Keep an airtight tin away from sunlight and strong smells. Roasted kinds last several years but greener ones fade by spring.
    /uploads/brewing-sencha.jpg,,
    /uploads/seasoning-kettles.PNG,,
    /uploads/storing-oolong.pdf,,
    """

  stdout = """
    3 old pages: 0 at the same address, 3 redirected by 1 rule, 0 unmatched.

    Rules (the first that fits applies):
      /blog/*.html  -> /journal/*/

    """

  expect run_on(old_sheet, new_sheet) == CommandResult { stdout }
}

test "a page only goes to a file without text by hand, but a file may go to either" {
  old_sheet = """
    address
    /blog/bamboo-matcha-whisk.html
    /img/blue-glazed-teapot.jpg
    /files/wholesale-price-list.pdf
    /terms.html
    """

  new_sheet = """
    address
    /
    /uploads/bamboo-matcha-whisk.jpg
    /uploads/blue-glazed-teapot.jpg
    /wholesale-price-list/
    /uploads/conditions.pdf
    """

  stdout = nginx_config([
    `if ($request_uri ~ "^/files/wholesale-price-list\.pdf(?:\?\S*)?$") { return 301 "/wholesale-price-list/$is_args$args"; }`,
    `if ($request_uri ~ "^/img/blue-glazed-teapot\.jpg(?:\?\S*)?$") { return 301 "/uploads/blue-glazed-teapot.jpg$is_args$args"; }`,
    `if ($request_uri ~ "^/terms\.html(?:\?\S*)?$") { return 301 "/uploads/conditions.pdf$is_args$args"; }`,
  ])

  stderr = "4 old pages: 0 at the same address, 3 redirected by 3 rules, 1 unmatched.\n"
  expect run_on(old_sheet, new_sheet, "/terms.html /uploads/conditions.pdf\n", format: "nginx")
    == CommandResult { stdout, stderr }
}

test "a withdrawn file doesn't go to another date's, nor a bare id to a page number" {
  kept = [
    "2023-01-17", "2023-02-21", "2023-03-28", "2023-05-04", "2023-06-13", "2024-07-09",
    "2024-08-20",
  ]

  old_sheet = """
    address
    {kept.map(day => "/files/minutes-{day}.pdf").join("\n")}
    /files/minutes-2023-03-03.pdf
    /files/minutes-2023-04-05.pdf
    {[2, 3, 4, 5].map(n => "/item.php?id={n}").join("\n")}
    /123-allotment-waiting-list.html
    """

  new_sheet = """
    address
    {kept.map(day => "/uploads/minutes-{day}.pdf").join("\n")}
    {[2, 3, 4, 5].map(n => "/blog/page/{n}/").join("\n")}
    /allotment-waiting-list/
    """

  stdout = nginx_config([
    `if ($request_uri ~ "^/123-allotment-waiting-list\.html(?:\?\S*)?$") { return 301 "/allotment-waiting-list/$is_args$args"; }`,
    `if ($request_uri ~ "^/files/minutes-2023-03-03\.pdf(?:\?\S*)?$") { break; }`,
    `if ($request_uri ~ "^/files/minutes-2023-04-05\.pdf(?:\?\S*)?$") { break; }`,
    `if ($request_uri ~ "^/files/((?:[^/?\s\x5c]+/)*[^/?\s\x5c]+)\.pdf(?:\?\S*)?$") { return 301 "/uploads/$1.pdf$is_args$args"; }`,
  ])

  stderr = "14 old pages: 0 at the same address, 8 redirected by 4 rules, 6 unmatched.\n"
  expect run_on(old_sheet, new_sheet, "", format: "nginx") == CommandResult { stdout, stderr }
}

test "spam that's gone doesn't get removed pages matched on their footer" {
  count = each(40, 300)
  footer = "Quay Tea Limited, 14 Harbour Road, Falmouth, Cornwall. Telephone 01326 555012. "
    + "Open Monday to Saturday, nine until five."
  old_sheet = """
    address,title,text
    /lapsang.html,Lapsang,"Smoked over pinewood fires. {footer}"
    /sencha.html,Sencha,"Steamed green needles from Shizuoka. {footer}"
    /kettle.html,Kettle,"Cast iron with enamel lining. {footer}"
    /whisk.html,Whisk,"Bamboo prongs for frothing matcha. {footer}"
    /vacancy.html,Vacancy,"Weekend barista wanted. {footer}"
    {List.filled_by(count, n => "/pills/p{n}/,Pills,Cheap tablets {n}").join("\n")}
    """

  new_sheet = """
    address,title,text
    /shop/lapsang/,Lapsang,Smoked over pinewood fires.
    /shop/sencha/,Sencha,Steamed green needles from Shizuoka.
    /shop/kettle/,Kettle,Cast iron with enamel lining.
    /contact/,Contact,"{footer}"
    """

  stdout = nginx_config([
    `if ($request_uri ~ "^/kettle\.html(?:\?\S*)?$") { return 301 "/shop/kettle/$is_args$args"; }`,
    `if ($request_uri ~ "^/lapsang\.html(?:\?\S*)?$") { return 301 "/shop/lapsang/$is_args$args"; }`,
    `if ($request_uri ~ "^/sencha\.html(?:\?\S*)?$") { return 301 "/shop/sencha/$is_args$args"; }`,
    `if ($request_uri ~ "^/pills/((?:[^/?\s\x5c]+/)*[^/?\s\x5c]+)/(?:\?\S*)?$") { return 410; }`,
  ])

  stderr = "{count + 5} old pages: 0 at the same address, 3 redirected by 4 rules, {count + 2} unmatched.\n"
  expect run_on(old_sheet, new_sheet, "/pills/*/ gone\n", format: "nginx")
    == CommandResult { stdout, stderr }
}

test "pictures don't get a removed page matched on the site's name" {
  pictures = List.filled_by(30, n => "/img/p{n}.jpg,").join("\n")
  old_sheet = """
    address,title
    /,"Quay Tea Company, Falmouth"
    /p/lapsang.html,"Lapsang | Quay Tea Company, Falmouth"
    /p/sencha.html,"Sencha | Quay Tea Company, Falmouth"
    /p/kettle.html,"Kettle | Quay Tea Company, Falmouth"
    /p/whisk.html,"Whisk | Quay Tea Company, Falmouth"
    {pictures}
    """

  new_sheet = """
    address,title
    /,"Quay Tea Company, Falmouth"
    /shop/lapsang/,"Lapsang | Quay Tea Company, Falmouth"
    /shop/sencha/,"Sencha | Quay Tea Company, Falmouth"
    /shop/kettle/,"Kettle | Quay Tea Company, Falmouth"
    {pictures}
    """

  stdout = nginx_config([
    `if ($request_uri ~ "^/p/whisk\.html(?:\?\S*)?$") { break; }`,
    `if ($request_uri ~ "^/p/((?:[^/?\s\x5c]+/)*[^/?\s\x5c]+)\.html(?:\?\S*)?$") { return 301 "/shop/$1/$is_args$args"; }`,
  ])

  stderr = "35 old pages: 31 at the same address, 3 redirected by 2 rules, 1 unmatched.\n"
  expect run_on(old_sheet, new_sheet, "", format: "nginx") == CommandResult { stdout, stderr }
}

test "the pairs show the points for wording, names and neighbors" {
  old_sheet = """
    address,title,text,links
    /lapsang.html,Lapsang,Smoked over pinewood fires.,one.html
    /kettle.html,Kettle,Cast iron with enamel lining.,two.html
    /one.html,Care,Rinse in warm water and never use soap.,
    /two.html,Care,Rinse in warm water and never use soap.,
    /cups.html,Porcelain cups,Thin porcelain keeps flavour bright and cools quickly.,
    /whisk.html,Whisk,Bamboo prongs for frothing matcha in warm water.,
    """

  new_sheet = """
    address,title,text,links
    /tea/,Lapsang,Smoked over pinewood fires.,/second/
    /pot/,Kettle,Cast iron with enamel lining.,/first/
    /first/,Care,Rinse in warm water and never use soap.,
    /second/,Care,Rinse in warm water and never use soap.,
    /cups/,Cups,Thin porcelain cools quickly and stacks neatly.,
    """

  stdout = """
    old,new,verdict,visits,closest,wording,name,neighbors,runner_up
    "/cups.html","/cups/","matched","0","/cups/","62","17","0","2"
    "/kettle.html","/pot/","matched","0","/pot/","93","18","27","0"
    "/lapsang.html","/tea/","matched","0","/tea/","92","18","27","0"
    "/one.html","/second/","matched","0","/second/","86","5","27","91"
    "/two.html","/first/","matched","0","/first/","86","5","27","91"
    "/whisk.html","","too little in common","0","/first/","8","0","0","8"

    """

  stderr = "6 old pages: 0 at the same address, 5 redirected by 5 rules, 1 unmatched.\n"
  expect run_on(old_sheet, new_sheet, format: "pairs") == CommandResult { stdout, stderr }
}

test "the report says why a lookalike, a doubled page and a renumbered one are unmatched" {
  others = List.filled_by(20, n => "/other{n},,other{n},0").join("\n")
  old_sheet = """
    address,title,text,visits
    /teapot.html,Teapot,Six cups cane handle. Hand thrown stoneware glazed twice safe for dishwashers boxed and posted free.,50
    /mug.html,Mug,Tall speckled finish. Hand thrown stoneware glazed twice safe for dishwashers boxed and posted free.,40
    /story.html,Story,Ann founded us after ten years buying tea.,30
    /node/17,Brewing green sencha,,20
    {others}
    """

  new_sheet = """
    address,title,text,visits
    /shop/teapot/,Teapot,Six cups cane handle. Hand thrown stoneware glazed twice safe for dishwashers boxed and posted free.,0
    /story/,Story,Ann founded us after ten years buying tea.,0
    /story/index.html,Story,Ann founded us after ten years buying tea.,0
    /p/18,Brewing green sencha,,0
    {others}
    """

  stdout = """
    24 old pages: 20 at the same address, 1 redirected by 1 rule, 3 unmatched.

    Rules (the first that fits applies):
      /teapot.html  -> /shop/teapot/

    Unmatched pages, by past visits:
      40  /mug.html    Mug                   only resembles another old page (closest: /shop/teapot/)
      30  /story.html  Story                 another page fits as well (closest: /story/)
      20  /node/17     Brewing green sencha  no text, and another name (closest: /p/18)

    """

  expect run_on(old_sheet, new_sheet) == CommandResult { stdout }
}
