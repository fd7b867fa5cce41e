// Ways of making a person's or a line's name read as another's.
import unicode

pub table Disguise | wording: Str {
  blank            | "an invisible blank (U+2800)"
  direction        | "an invisible character that controls the direction of text"
  mixed_word       | "a word that mixes Latin letters with Cyrillic or Greek ones"
}

pub fn in_name(name: Str) -> Disguise? {
  for c in name.chars {
    if c == '\u{2800}' { return :blank }
    if c is '\u{202a}'..='\u{202e}' | '\u{2066}'..='\u{2069}' { return :direction }
  }

  if unicode.split_where(name, ends_word).any(word => is_mixed(word)) { return :mixed_word }
  none
}

// Only what a reader sees as a break ends a word, or an invisible character could split one.
fn ends_word(c: Char) -> Bool {
  c.is_space() or (unicode.is_punctuation_or_symbol(c) and c is not '\'' | '’')
}

fn is_mixed(word: Str) -> Bool {
  var scripts = List<unicode.Script>()
  for c in word.chars {
    if unicode.is_letter(c) { scripts.push(unicode.script(c)) }
  }

  scripts.has(:latin) and (scripts.has(:cyrillic) or scripts.has(:greek))
}
