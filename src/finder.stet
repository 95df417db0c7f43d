// Finds what has to be hidden in a line of a log.
import addr { Addr }
import ./address_text { is_alphanumeric_at }
import ./home_text
import ./inventions { Kind }
import ./name_text { Domain, Span }

pub type Private = address(Addr) | name(Kind)

// `part_of` is what a `keep` entry has to cover: the email address, the IP address or the username
// that this is a part of. In /home/al+news/x, it's al+news.
pub data Find { start: Int, end: Int, what: Private, part_of: Span }

// `taken` is where no listed name is looked for. It's the text that was read to make the finds, so
// in /home/al+news/x, it's /home/al+news.
pub data Survey { finds: List<Find>, taken: List<Span> }

const dotted_digits = ascii_set("0123456789.")

// A folder's name may end with these, but they're no part of a username.
const name_trailers = ascii_set(".+=")

// Each `take_` method tries one thing at `at`, and moves past it if it's there.
type Finder {
  line: [u8],
  at: Int = 0,
  finds: List<Find> = [],
  no_email_before: Int = 0,  // Without this, a long word would be read again from each letter.
  brackets_end: Int = 0,     // Where the brackets close around the latest email with an = in it.

  // The latest email that has an IP address for its domain.
  host_email: Span = Span { start: 0, end: 0 },
}

// Whether the finds are in order, don't overlap, and end by `limit`.
pub spec fn are_in_order(finds: [Find], limit: Int) -> Bool {
  0 <= limit
    and (every find in finds { 0 <= find.start <= find.end <= limit })
    and (every i in 1..finds.size { finds[i - 1].end <= finds[i].start })
}

spec fn Finder.is_sound(self) -> Bool { are_in_order(@finds, @at) and @at <= @line.size }

pub fn find_all(line: [u8]) -> List<Find> {
  claim are_in_order(result, line.size)

  survey(line).finds
}

pub fn survey(line: [u8]) -> Survey {
  claim are_in_order(result.finds, line.size)

  var finder = Finder { line }, taken = List<Span>()
  while finder.at < line.size {
    invariant finder.is_sound() and finder.line == line

    (start, find_count) = (finder.at, finder.finds.size)
    is_taken = finder.take_address()
      or finder.take_email()
      or finder.take_lone_domain()
      or finder.take_home()
    if not is_taken {
      finder.pass_over()
    } else if finder.finds.size > find_count {
      taken.push(Span { start: home_text.path_start(line, start), end: finder.at })
    }
  }

  Survey { finds: finder.finds, taken }
}

// Nothing starts in the middle of a character, or of a run of letters.
fn Finder.pass_over(edit self) {
  opens_bracket = @line[@at] == '<' or @line[@at] == ';' and @line[..@at].ends_with("&lt")
  if opens_bracket and bracketed_email_end(@line, @at + 1) is some(end) { @brackets_end = end }

  if @line[@at].is_letter() {
    @at = @line.skip(@at, address_text.letters)
  } else {
    @at += @line.decode_char(@at)?.1 else 1
  }
}

fn Finder.take_address(edit self) -> Bool {
  claim if old @is_sound() { @is_sound() }

  starts_word = not is_alphanumeric_at(@line, @at - 1)
  if starts_word and object_id_end(@line, @at) is some(end) {
    @at = end
    return true
  }

  ipv6 = if starts_word { address_text.likely_ipv6_at(@line, @at) } else { none }
  found = ipv6 else address_text.likely_ipv4_at(@line, @at) else return false
  part_of = if @at < @host_email.end {
    Span { start: @host_email.start, end: max(found.end, @host_email.end) }
  } else {
    Span { start: @at, end: found.end }
  }

  @finds.push(Find { start: @at, end: found.end, what: :address(found.address), part_of })
  @at = found.end
  true
}

fn Finder.take_email(edit self) -> Bool {
  claim if old @is_sound() { @is_sound() }

  if @at < @no_email_before { return false }

  in_brackets = @at < @brackets_end
  if name_text.quoted_username_end(@line, @at, in_brackets) is some(end) {
    return @take_email_of(Span { start: @at + 1, end: end - 1 }, end)
  }

  end = name_text.username_end(@line, @at, in_email: true, in_brackets: in_brackets)
  @no_email_before = end
  end > @at and @take_email_of(Span { start: @at, end }, end)
}

// `sign` is where the @ has to be.
fn Finder.take_email_of(edit self, username: Span, sign: Int) -> Bool {
  claim if old @is_sound() and old @at <= username.start <= username.end <= sign { @is_sound() }

  if @line.get(sign) != '@' { return false }

  found = name_text.domain_at(@line, sign + 1)
  if found?.has_public_ending != true and host_address_end(@line, sign + 1) is some(end) {
    @host_email = Span { start: @at, end }
    @add_username(username, name_text.email_separators, @host_email)
    @at = sign + 1
    return true
  }

  domain = found else return false
  email = Span { start: @at, end: domain.end }
  @add_username(username, name_text.email_separators, email)
  @add_domain(domain, email)
  true
}

// A domain gives a customer away even with no username, as in ***@acme.com. But a decorator such as
// @pytest.fixture doesn't.
fn Finder.take_lone_domain(edit self) -> Bool {
  claim if old @is_sound() { @is_sound() }

  if @line[@at] != '@' { return false }
  domain = name_text.domain_at(@line, @at + 1) else return false
  follows_name =
    is_alphanumeric_at(@line, @at - 1) or @line.get(@at - 1) is some('*' | '>' | ']' | '}')
  if not domain.has_public_ending and not follows_name { return false }
  @add_domain(domain, Span { start: @at, end: domain.end })
  true
}

fn Finder.take_home(edit self) -> Bool {
  claim if old @is_sound() { @is_sound() }

  home = home_text.home_at(@line, @at) else return false
  @take_home_name(home)
  if home_text.inner_home(@line, home, @at) is some(inner) { @take_home_name(inner) }
  true
}

fn Finder.take_home_name(edit self, home: home_text.Home) {
  claim if old @is_sound() and old @at <= home.start <= @line.size { @is_sound() }

  @at = home.start

  // Some systems name the folder after the whole address, as in /home/alice@acme.com.
  if @at < @line.size and @take_email() { return }

  end = home_text.name_end(@line, home)
  size = @line[home.start..end].trim_end_chars(name_trailers).size
  username = Span { start: home.start, end: home.start + size }
  @add_username(username, name_text.tag_separators, username)
  @at = end
}

fn Finder.add_username(edit self, username: Span, separators: AsciiSet, part_of: Span) {
  claim if are_in_order(old @finds, username.start) and username.start <= username.end {
    are_in_order(@finds, username.end)
  }

  for part in name_text.username_parts(@line, username, separators) {
    @finds.push(Find { start: part.start, end: part.end, what: :name(:user), part_of })
  }
}

fn Finder.add_domain(edit self, domain: Domain, part_of: Span) {
  claim every start: Int {
    if are_in_order(old @finds, start) and name_text.are_within(domain.labels, start, domain.end) {
      are_in_order(@finds, domain.end)
    }
  }

  for label in domain.labels {
    @finds.push(Find { start: label.start, end: label.end, what: :name(:label), part_of })
  }

  @at = domain.end
}

// Returns where the > is, if an email address with an = reaches all the way to it from `start`.
fn bracketed_email_end(line: [u8], start: Int) -> Int? {
  host = 1 + try name_text.bracketed_username_end(line, start)
  if not line[start..host].has('=') { return none }
  if name_text.domain_at(line, host) is some(domain) and closes_bracket(line[domain.end..]) {
    return domain.end
  }

  end = try host_address_end(line, host)
  if closes_bracket(line[end..]) { end } else { none }
}

fn closes_bracket(text: [u8]) -> Bool { text.starts_with(">") or text.starts_with("&gt;") }

// An address can take the place of a domain, as in alice@10.0.0.1 or alice@[IPv6:2001:db8::1].
fn host_address_end(line: [u8], start: Int) -> Int? {
  var at = start
  if line.get(at) == '[' { at += 1 }
  if line[at..].starts_with_no_case_ascii("IPv6:") { at += "IPv6:".size }
  found = address_text.ipv4_at(line, at) else try address_text.likely_ipv6_at(line, at)
  if line.get(found.end) == ']' { found.end + 1 } else { found.end }
}

// An object identifier of SNMP or X.509, such as 1.3.6.1.4.1, isn't a string of addresses.
fn object_id_end(line: [u8], start: Int) -> Int? {
  if line[start] is not '1' | '2' { return none }
  if not ["1.3.6.1.", "1.2.840.", "2.16.840."].any(root => line[start..].starts_with(root)) {
    return none
  }

  end = line.skip(start, dotted_digits)
  if line[start..end].count(byte => byte == '.') >= 5 { end } else { none }
}
