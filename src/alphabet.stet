// The order that names are listed in.
import unicode

// Each character of a name, after whether it's an accent.
pub type SortKey = List<(Bool, Char)>

// Unicode doesn't split these into a letter and an accent, as it does é.
const stroked_letters = [("đ", "d"), ("ħ", "h"), ("ł", "l"), ("ø", "o"), ("ŧ", "t")]
const stroke = "\u{335}"

// Splitting an accent from its letter puts Émile among the names that begin with E. An accent comes
// after any other character, so Øystein follows all the names that begin with O, even O’Brien.
pub fn sort_key(name: Str) -> SortKey {
  var split = unicode.nfd(unicode.name_key(name))
  for (stroked, plain) in stroked_letters { split = split.replace(stroked, plain + stroke) }
  split.char_list().map(char => (is_accent(char), char))
}

fn is_accent(char: Char) -> Bool { char is '\u{300}'..='\u{36f}' }
