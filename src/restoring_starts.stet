// Where in a reply a stand-in may start.
part of restoring

// What to look for at one place.
type Start = any_stand_in | only_ipv4 | nothing

// Where the latest stand-in and the latest escape end, as a text is read from left to right.
type Landmarks { stand_in_end: Int = 0, escape_end: Int = 0 }

// The first of these rules that applies decides.
fn Restorer.start_at(self, text: [u8], at: Int, landmarks: Landmarks) -> Start {
  claim every mapping: Mapping {
    if @covers(mapping) and starts_word(text, at) {
      result == :any_stand_in or leads_to_stand_in(mapping, text, at)
    }
  }

  if landmarks.is_zero_of_octal(text, at) { return :nothing }
  if landmarks.may_follow_escape(text, at) { return :any_stand_in }

  starts_number = text[at].is_digit() and not follows_digit(text, at)
  if starts_number and @yields_to_address(text, at) { return :nothing }
  if at == landmarks.stand_in_end or not alphanumeric.has(text[at - 1]) { return :any_stand_in }

  // Only an IPv4 address starts inside a word, as in ip73.48.47.80.
  if starts_number { :only_ipv4 } else { :nothing }
}

fn follows_digit(text: [u8], at: Int) -> Bool { at > 0 and text[at - 1].is_digit() }

// The 0 of \073.48.47.80 belongs to its escape, and has to stay.
fn Landmarks.is_zero_of_octal(self, text: [u8], at: Int) -> Bool {
  at < @escape_end and text[at] == '0' and escapes.ends_in_low_octal(text[..at + 1])
}

// In %2510.0.0.1 and \010.0.0.1, what seem to be an escape's last digits may be a stand-in's first.
fn Landmarks.may_follow_escape(self, text: [u8], at: Int) -> Bool {
  is_near_end = @escape_end - escapes.max_shared_digits <= at < @escape_end
  at == @escape_end
    or is_near_end and text[..at].ends_with("25")
    or follows_digit(text, at) and escapes.ends_in_low_octal(text[..at])
}

// In web10.10.1.2.3, both 10.10.1.2 and 10.1.2.3 may be stand-ins, and `hide` writes the second. An
// earlier release wrote the first, so that still counts if the second wasn't given out.
fn Restorer.yields_to_address(self, text: [u8], at: Int) -> Bool {
  claim every mapping: Mapping {
    if @covers(mapping) and result { leads_to_stand_in(mapping, text, at) }
  }

  address_text.ipv4_after_word_or_date(text, at) is some(next)
    and @original_of(next.address) is not none
}

// An escape is noted but isn't skipped, since the \n of C:\Users\nora.holt only looks like one.
fn Landmarks.pass_byte(edit self, text: [u8], at: Int) {
  if escapes.starters.has(text[at]) and escapes.first_escape(text[at..]) is some(escape) {
    @escape_end = at + escape.size
  }
}

fn Landmarks.pass_stand_in(edit self, text: [u8], start: Int, end: Int) {
  @stand_in_end = end

  // The e of C:\Users\\e[1m is taken for a username, but a listed name may follow the color.
  if text[..start].ends_with(`\`) and escapes.terminal_code(text[end..]) is some(code) {
    @escape_end = end + code.size
  }
}
