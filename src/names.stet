// Telling whether two people have typed the same skipper. A refusal follows its skipper by this.
import text_search
import unicode
import ../share/skipper { Profile }

// The keys of a skipper's name and of their boat's.
pub type Identity = (Text, Text)

// Two profiles are of the same skipper and boat if these match, however they were typed.
pub fn identity(profile: Profile) -> Identity { (key(profile.name), key(profile.boat)) }

// Names read the same, and have the same key, if they have the same letters and digits. Capitals,
// accents, spacing and punctuation don't count, and dotted and dotless i are one letter.
pub fn key(name: Str) -> Text {
  // `text_search.fold` drops accents, but doesn't know every capital or variant form by itself.
  folded = text_search.fold(unicode.fold_full(unicode.nfkd(name)))
  var spelling = ""
  for character in folded.chars {
    if is_spelling(character) { spelling.push_char(character) }
  }

  spelling
}

// The marks that folding leaves, such as Hindi's vowel signs, are part of a name's spelling.
fn is_spelling(character: Char) -> Bool {
  // Unicode has these as letters, but they're typed as apostrophes, quotes and accents.
  is_punctuation = character is '\u{2b9}'..='\u{2ff}'
  unicode.is_word_char(character)
    and not is_punctuation
    and not unicode.is_default_ignorable(character)
}

expect key("“Wee” Seán O'Neill-2") == "weeseanoneill2"
