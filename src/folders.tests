import ./samples { at, folder_pairing }

fn reread(text: Str) -> Text? { read_pattern(text)?.text() }

test reread {
  `/*`                            => `/*`
  `/{n}/drafts/{n}/*.html`        => `/{n}/drafts/{n}/*.html`
  `https://example.com/a/*/#top`  => `/a/*/`
  `/a/../café/%41/*.%68tml`       => `/caf%C3%A9/A/*.html`
  `/%2a/%7Bn}/{N}/*/`             => `/%2A/%7Bn%7D/%7BN%7D/*/`
  `/blog/`                        => none
  `/blog/%2A/`                    => none
  `/blog/post-*.html`             => none
  `/blog/*-post.html`             => none
  `/blog/*.tar.gz`                => none
  `/blog/*.*`                     => none
  `/blog/*//`                     => none
  `/blog/*/print`                 => none
  `/*/*/`                         => none
  `/*/../*/`                      => none
  `/blog/*/?p=1`                  => none
  `/blog/?p=/*`                   => none
  `/blog/#/*`                     => none
  `https://*.example.com/blog/*/` => none
  `blog/*/`                       => none
  `/v{n}/*/`                      => none
  `/{n}{n}/*/`                    => none
  `/blog/*.{n}`                   => none
  `/blog/*/#{n}`                  => none
}

fn result_of(address: Str) -> Text {
  pairings = [
    `/blog/print/*.html -`,
    `/{n}/{n}/*/ /2020/00/old/*/`,
    `/blog/*.html /*`,
    `/forum/*.php /community/`,
    `/{n}/*/ /journal/*/`,
  ].map(line => folder_pairing(line))
  found = first_fit(pairings, at(address).path) else return "no fit"
  if found.outcome_for(at(address)) is :go(target) { target.text() } else { "stays" }
}

test result_of {
  "/2019/tea/"              => "/journal/tea/"
  "/007/a/tea/?page=2"      => "/journal/a/tea/?page=2"
  "/2019/05/"               => "/journal/05/"
  "/2019/05/tea/"           => "/2020/00/old/tea/"
  "/2020/00/old/tea/"       => "/journal/00/old/tea/"
  "/2019/"                  => "no fit"
  "/2019/tea"               => "no fit"
  "/2019//tea/"             => "no fit"
  "/v2/tea/"                => "no fit"
  "/2a/tea/"                => "no fit"
  "/-1/tea/"                => "no fit"
  "/.//tea/"                => "no fit"
  `/{n}/tea/`               => "no fit"
  "/blog/tea.html"          => "/tea"
  "/blog/v1.2.html"         => "no fit"
  "/blogs/tea.html"         => "no fit"
  "/blog/print/v1.2.html?a" => "stays"
  "/forum/view.php?t=1"     => "/community/"
}

test "the deepest folder is first, and then ASCII order decides" {
  in_order = [`/2019/{n}/*`, `/{n}/05/*`, `/{n}/{n}/*`, `/Z/*`, `/a/*`, `/a/*.html`, `/a/*/`, `/*`]
  pairings = in_order.reversed().map(source => folder_pairing("{source} -"))
  expect pairings.sorted_by(pairing => pairing.rank()).map(pairing => pairing.source.text())
    == in_order.map(source => copy source)
}
