// The scripts in test/ run these rules. This shows what they look like.
import ./samples { folder_pairing }

fn rules_for(line: Str) -> List<Rule> { [:folder_pairing(folder_pairing(line))] }

test "a number may be spelled with the escapes that the files have" {
  writer = regexes.Writer { needless_escapes: Set.of([u8('7'), u8('-')]) }
  expect nginx(rules_for(`/{n}/*/ /journal/*/`), writer).lines()[1]
    == `if ($request_uri ~ "^/(?:[0-9]|%37)+/((?:[^/?\s\x5c]+/)*[^/?\s\x5c]+)/(?:\?\S*)?$") `
      + `{ return 301 "/journal/$1/$is_args$args"; }`
}

test "a folder pairing to one page drops the query" {
  writer = regexes.Writer { needless_escapes: Set() }
  rules = rules_for("/forum/*.php /community/")
  expect nginx(rules, writer).ends_with(`{ return 301 "/community/"; }` + "\n")
  expect apache(rules, writer).ends_with("RewriteRule ^ /community/? [R=301,L,NE]\n")
}

test "a page that's gone gets a 410" {
  writer = regexes.Writer { needless_escapes: Set() }
  rules: List<Rule> = [:page(Address { path: "/offer" }, :gone)]
  expect nginx(rules, writer).lines()[1]
    == `if ($request_uri ~ "^/offer(?:\?\S*)?$") { return 410; }`
  expect apache(rules, writer).ends_with("RewriteRule ^ - [G]\n")
}
