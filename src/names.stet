// Decides which names are the same, and which can't be seen at all. Headings are compared in the
// same way.
import printf
import unicode

// Names have the same key if they differ only in capitals, spacing, the style of a letter, a quote
// or a dash, or characters that can't be seen, which often come along when a name is pasted.
pub data Key { text: Text }

// Whether the name had nothing in it but spacing, and characters that can't be seen.
pub fn Key.is_invisible(self) -> Bool { @text.is_empty() }

pub fn key(name: Str) -> Key {
  // The first pass turns a control character into the mark that a card shows for it, and a double
  // prime into two primes. It also turns a wide or small form into one that `plain` knows.
  first = simplified(name)
  second = simplified(first.replace(garbled, "").replace("\u{2032}\u{2032}", "\""))

  // Where the mark itself is all that there is to see, the name isn't blank.
  Key { text: if second.is_empty() and name.contains(garbled) { garbled } else { second } }
}

const garbled = "\u{fffd}"

fn simplified(name: Str) -> Text {
  var visible = ""
  for char in name.chars {
    if not unicode.is_default_ignorable(char) { visible.push_char(plain(char)) }
  }

  spaced = unicode.words(unicode.nfkc(visible)).join(" ")

  // In Turkish, I is the capital of ı, and İ is that of i.
  unicode.name_key(printf.replace_control_chars(spaced)).replace("ı", "i").replace("i\u{307}", "i")
}

// What a plain keyboard has for a quote or a dash.
fn plain(char: Char) -> Char {
  match char {
    '\u{2018}'..='\u{201b}' | '\u{2bb}' | '\u{2bc}' | '`' | '\u{b4}' | '\u{2032}' => '\''
    '\u{201c}'..='\u{201f}' | '\u{ab}' | '\u{bb}' => '"'
    '\u{2010}'..='\u{2015}' | '\u{2212}' => '-'
    else => char
  }
}
