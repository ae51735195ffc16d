// Splits text into the words that pages are compared by.
import text_search
import unicode

// Case, accents and a plural's final s are dropped. Scripts that don't put spaces between their
// words give each pair of adjacent characters instead.
pub fn split(text: Str) -> List<Text> {
  var found = List<Text>(), word = "", previous: Char? = none
  for c in text_search.fold(text).chars {
    kind = kind_of(c)
    if kind is :letter {
      word.push_char(c)
    } else if not word.is_empty() {
      found.push(singular(replace(edit word, "")))
    }

    if kind is :unspaced {
      found.push(if previous is some(first) { "{first}{c}" } else { "{c}" })
    }

    previous = if kind is :unspaced { c } else { none }
  }

  if not word.is_empty() { found.push(singular(word)) }
  found
}

type Kind = letter | unspaced | separator

fn kind_of(c: Char) -> Kind {
  if Int(c) < 128 {
    return if c is 'a'..='z' | '0'..='9' { :letter } else { :separator }
  }

  is_mark = unicode.category(c) is :nonspacing_mark | :spacing_mark
  if not (unicode.is_letter(c) or unicode.is_digit(c) or is_mark) { return :separator }

  is_unspaced = unicode.script(c) is :han | :hiragana | :katakana | :thai | :lao | :khmer | :myanmar
  if is_unspaced { :unspaced } else { :letter }
}

fn singular(take word: Text) -> Text {
  if word.size > 3 and word.ends_with("s") and not word.ends_with("ss") { _ = word.pop() }
  word
}
