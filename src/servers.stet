// Writes the rules as a web server's configuration.
import ./addresses { Address }
import ./regexes
import ./prefixes { Destination }
import ./rules { Rule }

// A rule as both servers need it.
data Directive { regex: Text, answer: Answer }

type Answer = exception | gone | redirect(Target)

// `after_names` is none unless what `*` stood for goes after `start`.
data Target { start: Text, after_names: Text? = none, keeps_query: Bool }

pub fn apache(rules: [Rule], writer: regexes.Writer) -> Text {
  var text = "# For Apache 2.4. Put these at the top of the site's .htaccess.\nRewriteEngine On\n"
  for index, rule in rules {
    directive = directive_for(rule, writer)
    text += "\nRewriteCond %\{THE_REQUEST} ^\\S+\\s{directive.regex}\\s\n"
    text += match directive.answer {
      :redirect(target) => {
        // A plain % before a digit would be taken for a group.
        location = target.write("%1", part => part.replace("%", "\\%"))

        // Apache keeps the visitor's query unless there's a new one, which may be empty.
        needs_empty_query = not target.keeps_query and not location.has('?')
        "RewriteRule ^ {location}{if needs_empty_query { "?" } else { "" }} [R=301,L,NE]\n"
      }
      :gone => "RewriteRule ^ - [G]\n"

      // This skips only our rules. L would skip the site's own too, which may serve the page.
      :exception => "RewriteRule ^ - [S={rules.size - index - 1}]\n"
    }
  }

  text
}

pub fn nginx(rules: [Rule], writer: regexes.Writer) -> Text {
  var text = "# For nginx. Include this in the server block, after its own rewrite and set lines.\n"
  for rule in rules {
    directive = directive_for(rule, writer)
    action = match directive.answer {
      :redirect(target) => {
        location = target.write("$1", part => copy part)
        "return 301 \"{location}{if target.keeps_query { "$is_args$args" } else { "" }}\""
      }
      :gone => "return 410"
      :exception => "break"
    }

    text += "if ($request_uri ~ \"^{directive.regex}$\") \{ {action}; }\n"
  }

  text
}

fn directive_for(rule: Rule, writer: regexes.Writer) -> Directive {
  match rule {
    :page(source, outcome) => Directive {
      regex: writer.for_page(source),
      answer: match outcome {
        :go(target) => :redirect(fixed(target, may_keep_query: source.params.is_empty()))
        :gone => :gone
        :stay => :exception
      },
    }
    :folder_pairing(pairing) => Directive {
      regex: writer.for_pairing(pairing),
      answer: match pairing.action {
        :redirect(destination) => :redirect(target_for(destination, merge_keeps_query: false))
        :gone => :gone
        :stay => :exception
      },
    }
    :prefix(source, destination) => Directive {
      regex: writer.for_prefix(source, destination),
      answer: :redirect(target_for(destination, merge_keeps_query: true)),
    }
  }
}

fn target_for(destination: Destination, merge_keeps_query: Bool) -> Target {
  match destination {
    :moved(shape) => Target {
      start: addresses.path_text(shape.folder),
      after_names: shape.ending,
      keeps_query: true,
    }
    :merged(target) => fixed(target, may_keep_query: merge_keeps_query)
  }
}

fn fixed(target: Address, may_keep_query: Bool) -> Target {
  Target { start: target.text(), keeps_query: may_keep_query and target.params.is_empty() }
}

// `group` is the server's name for the regex's first group.
fn Target.write(self, group: Str, escape: fn(Str) -> Text) -> Text {
  if @after_names is some(ending) {
    escape(@start) + group + escape(ending)
  } else {
    escape(@start)
  }
}
