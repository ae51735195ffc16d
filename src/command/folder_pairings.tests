// What the command does with a pairing for a whole folder.
import server/scenarios { CommandResult }
import ./runner { run_on }

with scenarios

test "a dated blog takes one rule, with exceptions for a renamed post and a deleted one" {
  old_sheet = """
    address,title,text,visits
    /2019/,Archive,Everything written that year,7
    /2019/05/12/tea/,Tea,Steep the leaves for four minutes,90
    /2020/01/03/kettles/,Kettles,Descale with vinegar monthly,60
    /2021/11/30/cups/,Porcelain cups,Thin porcelain keeps flavour bright and cools quickly,50
    /2021/12/24/hours/,Christmas hours,Closed until January,40
    """

  new_sheet = """
    address,title,text
    /journal/,Latest,Recent stories
    /journal/tea/,Brewing,Pour hot water slowly
    /journal/kettles/,Kettles,Descale with vinegar monthly
    /journal/porcelain/,Porcelain cups,Thin porcelain keeps flavour bright and cools quickly
    """

  lines = "/\{n}/\{n}/\{n}/*/ /journal/*/\n"
  stdout = """
    5 old pages: 0 at the same address, 3 redirected by 3 rules, 2 unmatched.

    Rules (the first that fits applies):
      /2021/11/30/cups/   -> /journal/porcelain/
      /2021/12/24/hours/  no redirect: unmatched
      /\{n}/\{n}/\{n}/*/     -> /journal/*/ (by hand)

    Unmatched pages, by past visits:
      40  /2021/12/24/hours/  Christmas hours  nothing like it
       7  /2019/              Archive          nothing like it

    """

  expect run_on(old_sheet, new_sheet, lines) == CommandResult { stdout }
}

test "a folder goes to one page, but for a live page and those that are paired singly" {
  old_sheet = """
    address,title,text,visits
    /tag/,Labels,Browse by label,9
    /tag/cups/,Cups,Porcelain and stoneware,4
    /tag/news/,News,Announcements,3
    /tag/spam/,Spam,Junk,2
    /tag/tea/,Brewing,Steep the leaves for four minutes,5
    /tag/tea/?page=2,Older,Earlier entries,1
    """

  new_sheet = """
    address,title,text
    /journal/,Latest,Recent stories
    /guides/brewing/,Brewing,Steep the leaves for four minutes
    /shop/,Shop,Buy online
    /tag/news/,News,Announcements
    """

  lines = "/tag/*/ /journal/\n/tag/cups/ /shop/\n/tag/spam/ -\n"
  stdout = """
    6 old pages: 1 at the same address, 3 redirected by 4 rules, 2 unmatched.

    Rules (the first that fits applies):
      /tag/cups/  -> /shop/
      /tag/news/  no redirect: on the new site
      /tag/spam/  no redirect: unmatched
      /tag/*/     -> /journal/ (by hand)

    Unmatched pages, by past visits:
      9  /tag/       Labels  nothing like it
      2  /tag/spam/  Spam    left unmatched by hand

    """

  expect run_on(old_sheet, new_sheet, lines) == CommandResult { stdout }
}

test "a folder pairing is one rule even if it fits no page, and comes before the rules that are found" {
  old_sheet = """
    address,title,text,visits
    /blog/cups.html,Cups,Thin porcelain keeps flavour bright,30
    /blog/kettles.html,Kettles,Descale with vinegar monthly,20
    /blog/tea.html,Tea,Steep the leaves for four minutes,10
    /blog/print/cups.html,Cups,Thin porcelain keeps flavour bright,1
    /blog/print/tea.html,Tea,Steep the leaves for four minutes,2
    """

  new_sheet = """
    address,title,text
    /community/,Community,Talk with other drinkers
    /journal/cups/,Cups,Thin porcelain keeps flavour bright
    /journal/kettles/,Kettles,Descale with vinegar monthly
    /journal/tea/,Tea,Steep the leaves for four minutes
    """

  lines = """
    /forum/*.php /community/
    /blog/print/*.html -
    /forum/*.php /community/
    """

  stdout = """
    5 old pages: 0 at the same address, 3 redirected by 3 rules, 2 unmatched.

    Rules (the first that fits applies):
      /blog/print/*.html  no redirect (by hand)
      /forum/*.php        -> /community/ (by hand)
      /blog/*.html        -> /journal/*/

    Unmatched pages, by past visits:
      2  /blog/print/tea.html   Tea   left unmatched by hand
      1  /blog/print/cups.html  Cups  left unmatched by hand

    """

  expect run_on(old_sheet, new_sheet, lines) == CommandResult { stdout }
}

test "the first folder pairing that fits decides a page, with its query if that's listed" {
  old_sheet = """
    address,visits
    /2018/tea/,1
    /2019/05/tea/,2
    /2019/tea/,3
    /2020/tea/?page=2,4
    /2020/tea/?utm_source=mail,5
    /2021/drafts/tea/,6
    /v2/tea/,7
    """

  new_sheet = """
    address
    /archive/tea/
    /journal/tea/
    /journal/tea/?page=2
    /monthly/tea/
    """

  lines = """
    /\{n}/*/ /journal/*/
    /2019/*/ /archive/*/
    /\{n}/\{n}/*/ /monthly/*/
    /\{n}/drafts/*/ -
    /v2/*/ -
    """

  stdout = """
    old,new,verdict,visits,closest,wording,name,neighbors,runner_up
    "/2018/tea/","/journal/tea/","paired by hand","1","","","","",""
    "/2019/05/tea/","/monthly/tea/","paired by hand","2","","","","",""
    "/2019/tea/","/archive/tea/","paired by hand","3","","","","",""
    "/2020/tea/","/journal/tea/","paired by hand","5","","","","",""
    "/2020/tea/?page=2","/journal/tea/?page=2","paired by hand","4","","","","",""
    "/2021/drafts/tea/","","left unmatched by hand","6","","","","",""
    "/v2/tea/","","left unmatched by hand","7","","","","",""

    """

  expect run_on(old_sheet, new_sheet, lines, format: "pairs") == CommandResult {
    stdout,
    stderr: "7 old pages: 0 at the same address, 5 redirected by 5 rules, 2 unmatched.\n",
  }
}

test "a folder pairing for the root folder gets the note" {
  old_sheet = "address\n/about/\n/2019/05/12/kettles/\n/tea/\n"
  new_sheet = "address\n/about/\n/blog/kettles/\n/blog/tea/\n"
  lines = "/*/ /blog/*/\n/\{n}/\{n}/\{n}/*/ /blog/*/\n"
  stdout = """
    3 old pages: 1 at the same address, 2 redirected by 3 rules, 0 unmatched.
    Note: /*/ spans the whole site. Check that the new listing has every such address, even those that no page links to.

    Rules (the first that fits applies):
      /about/          no redirect: on the new site
      /\{n}/\{n}/\{n}/*/  -> /blog/*/ (by hand)
      /*/              -> /blog/*/, except /blog/*/ (by hand)

    """

  expect run_on(old_sheet, new_sheet, lines) == CommandResult { stdout }
}
