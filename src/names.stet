// Telling whether two people have typed the same name. A refusal follows its skipper by this.
import unicode

// Names that read the same have the same key. Accents count, and capitals don't. Nor does the kind
// of apostrophe, quote or dash, the width of a gap, or an invisible mark that came with a paste.
pub fn key(name: Str) -> Text {
  var visible = ""
  for character in name.chars {
    if not unicode.is_default_ignorable(character) { visible.push_char(plain(character)) }
  }

  unicode.name_key(unicode.words(unicode.nfkc(visible)).join(" "))
}

table plain(character: Char) -> Char {
  '‘' or '’' or '´' or '`' or 'ʼ' => '\''
  '“' or '”'                      => '"'
  '\u{2010}'..='\u{2015}'         => '-'
  else                            => character
}

expect key("“Wee” Seán") == key("\"wee\" SEÁN")
expect key("Seán") != key("Sean")
