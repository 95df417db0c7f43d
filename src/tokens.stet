// Cuts text into the pieces that a listed name is made of. A name stands alone if it's a run of
// whole tokens, with no word on either side.
import unicode
import ./address_text { alphanumeric }
import ./name_text

// A word is a whole run of letters and digits. Any other token is one character, with its accents,
// and a wide one is Chinese or Japanese.
pub type Sort = word | wide | other
pub data Token { start: Int, end: Int, sort: Sort }

pub fn split(text: [u8]) -> List<Token> {
  var tokens = List<Token>(), at = 0
  while at < text.size {
    start = at
    (sort, size) = character_at(text, at)
    at += size
    loop {
      if sort == :word { at = text.skip(at, alphanumeric) }
      if at == text.size or text[at] < 128 { break }
      (next_sort, next_size) = character_at(text, at)
      if not (sort == :word and next_sort == :word or is_accent_at(text, at)) { break }
      at += next_size
    }

    tokens.push(Token { start, end: at, sort })
  }

  tokens
}

pub fn is_word(all: [Token], at: Int) -> Bool { all.get(at)?.sort == :word }

// Two characters are enough to tell, even if the last is an accent.
pub fn ends_in_word(text: [u8]) -> Bool { split(text.last_items(8)).last()?.sort == :word }

// A byte that isn't UTF-8 counts as a letter, as it does in an email address.
fn character_at(text: [u8], at: Int) -> (Sort, Int) {
  if text[at] < 128 {
    return (if alphanumeric.has(text[at]) { :word } else { :other }, 1)
  }

  (char, size) = text.decode_char(at) else return (:word, 1)
  if name_text.letter_size(text, at) is not none and is_chinese_or_japanese(char) {
    return (:wide, size)
  }

  (if unicode.is_letter(char) or unicode.is_digit(char) { :word } else { :other }, size)
}

// Unicode gives no script to the marks for a long vowel, a repeat or a voiced sound.
fn is_chinese_or_japanese(char: Char) -> Bool {
  char is '\u{3005}'..='\u{30ff}' | '\u{ff66}'..='\u{ff9f}'
    or unicode.script(char) is :han | :hiragana | :katakana | :bopomofo
}

fn is_accent_at(text: [u8], at: Int) -> Bool {
  text.decode_char(at) is some((char, _)) and unicode.category(char).label[0] == 'M'
}

// Adds the one spelling that the token has in any capitals.
pub fn add_folded(edit out: List<u8>, token: [u8]) {
  if not is_simple(token) and token.utf8() is some(text) {
    // Turkish pairs I with ı, and İ with i.
    out.extend(unicode.nfc(unicode.fold_full(unicode.upper(text)).replace("i\u{307}", "i")))
  } else {
    for byte in token { out.push(byte.lower_ascii()) }
  }
}

// Most Chinese and Japanese characters have just one spelling, and needn't be looked up.
fn is_simple(token: [u8]) -> Bool { token.is_ascii() or token is [0xe3..=0xe9, _, _] }
