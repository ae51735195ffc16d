import ./samples { at }

fn untagged(text: Str) -> Text { without_tags(at(text)).text() }

test untagged {
  "/a?utm_source=mail&utm_medium=email" => "/a"
  "/a?id=1&gclid=x&fbclid&msclkid="     => "/a?id=1"
  "/a?utm_source=mail&id=1&utm_id=2"    => "/a?utm_source=mail&id=1"
  "/a?&utm%5Fsource=mail"               => "/a"
  "/a?UTM_source=mail"                  => "/a?UTM_source=mail"
  "/a?gclid2=x"                         => "/a?gclid2=x"
  "/a?q=utm_source"                     => "/a?q=utm_source"
}
