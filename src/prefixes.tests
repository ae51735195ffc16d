import ./samples { at }

fn sample_rules() -> Prefixes {
  Map.of_pairs([
    (Shape { folder: "/blog/", ending: ".html" }, :moved(Shape { folder: "/", ending: "" })),
    (Shape { folder: "/blog/team/", ending: ".html" }, :merged(at("/about/"))),
    (Shape { folder: "/docs/", ending: "/" }, :moved(Shape { folder: "/docs/v1/", ending: "/" })),
  ])
}

fn destination(address: Str) -> Text? { follow(sample_rules(), at(address))?.text() }

test destination {
  "/blog/tea.html"                => "/tea"
  "/blog/2019/tea.html?from=mail" => "/2019/tea?from=mail"
  "/blog/team/ann.html"           => "/about/"
  "/blog/team.html"               => "/team"
  "/docs/setup/"                  => "/docs/v1/setup/"
  "/docs/v1/setup/"               => none
  "/docs/"                        => none
  "/docs/setup"                   => none
  "/blog/tea.png"                 => none
  "/blog/v1.2.html"               => none
  "/blog/.html"                   => none
  "/blogs/tea.html"               => none
  "/blog//other/tea.html"         => none
}
