// Reads the words, numbers and punctuation of a description.
import scan
import ./syntax { Mistake, Name, PowerOfTwo }

const word_bytes = ascii_set_where(c => c is 'a'..='z' | 'A'..='Z' | '0'..='9' | '_')

pub type Tokens {
  scanner: scan.Scanner,
  // Looking ahead skips blanks and comments, so the scanner may be past this.
  end_of_last: Size = 0,
}

pub fn Tokens.new(source: Str) -> Tokens {
  Tokens { scanner: scan.new(source, scan.Comments { line: "#" }) }
}

// The first byte of the next token, or none at the end.
pub fn Tokens.peek(edit self) -> u8? { @scanner.skip_to_token() }

// Where the next token starts.
pub fn Tokens.at(edit self) -> Size {
  _ = @peek()
  @scanner.offset()
}

pub fn Tokens.is_at_number(edit self) -> Bool { @peek() is some(byte) and byte.is_digit() }

pub fn Tokens.eat(edit self, punctuation: Str) -> Bool {
  is_next = @scanner.eat_token(punctuation)
  if is_next { @end_of_last = @scanner.offset() }
  is_next
}

pub fn Tokens.eat_keyword(edit self, word: Str) -> Bool {
  is_next = @scanner.eat_keyword(word, word_bytes)
  if is_next { @end_of_last = @scanner.offset() }
  is_next
}

fn Tokens.eat_word(edit self) -> Str {
  word = @scanner.eat_word(word_bytes)
  @end_of_last = @scanner.offset()
  word
}

// The source from `start` to the end of the last token that was read.
pub fn Tokens.text_since(self, start: Size) -> Str { @scanner.text[start..@end_of_last] }

pub fn Tokens.demand(edit self, punctuation: Str) {
  if not @eat(punctuation) { fail @expected("'{punctuation}'") }
}

// Says what should have come next, and what came instead.
pub fn Tokens.expected(edit self, wanted: Str) -> Mistake {
  at = @at()
  next = @scanner.peek() else return Mistake { at, message: "expected {wanted}, but the file ends" }
  word = @scanner.rest[..@scanner.rest.skip(0, word_bytes)]
  found = if not word.is_empty() {
    "'{word}'"
  } else if next is '!'..='~' {
    "'{next}'"
  } else {
    "the character U+{Int(next).hex(4).upper_ascii()}"
  }

  Mistake { at, message: "expected {wanted}, but found {found}" }
}

pub fn Tokens.name(edit self, wanted: Str) -> Name {
  if @is_at_number() { fail @expected(wanted) }
  at = @at()
  text = @eat_word()
  if text.is_empty() { fail @expected(wanted) }
  Name { text, at }
}

// Reads a number in decimal, or in hexadecimal after 0x.
pub fn Tokens.number(edit self) -> Int {
  if not @is_at_number() { fail @expected("a number") }
  at = @at()
  word = @eat_word()
  if word.size > 1 and word[0] == '0' and word[1].is_digit() {
    fail Mistake { at, message: "{word} would be octal in C, so write it without the leading 0" }
  }

  digits = if word.strip_prefix("0x") is some(hex) {
    hex.parse_digits(16)
  } else {
    word.parse_digits(10)
  }

  if digits is some(value) and Int.of(value) is some(number) { return number }
  fail Mistake { at, message: "{word} isn't a number below 2^63" }
}

pub fn Tokens.power_of_two(edit self) -> PowerOfTwo {
  at = @at()
  number = @number()
  PowerOfTwo.of(number) else fail Mistake { at, message: "{number} isn't a power of two" }
}
