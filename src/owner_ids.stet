// Which owners' ids are well formed, and which are one owner's. An id is the number of an identity
// document, such as a DNI or a RUC. One that was saved by an earlier release may be any Label.
import unicode

// Two ids are one owner's if they have the same key.
pub fn owner_key(id: Str) -> Text {
  id.bytes.filter(b => b is not ' ' | '.' | '-').map(b => b.lower_ascii()).into_text()
    else panic("only whole characters were left out")
}

pub fn is_well_formed(id: Str) -> Bool {
  key = owner_key(id)
  not key.is_empty() and key.bytes.all(b => b is 'a'..='z' | '0'..='9')
}

// An id with no letter or digit, in any alphabet, says nothing of whose it is.
pub fn is_punctuation(id: Str) -> Bool {
  not id.chars.any(c => unicode.is_letter(c) or unicode.is_digit(c))
}
