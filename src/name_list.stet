// The names that are to be replaced where they stand alone, and the texts that are to be kept.
// They're held as a tree of tokens, so that looking for all of them takes no longer than for one.
import ./inventions { Kind }
import ./name_text { Span }
import ./tokens { Token }

// Of two entries that cover the same text, the one whose class comes first wins.
pub type Class = dotted_domain | user | plain_domain

// It's spelled as the list's name at `index` is, followed by any ending, such as .com.
pub data Entry { class: Class, index: Int, ending: List<u8> = [] }

pub fn Entry.kind(self) -> Kind {
  if @class == :user { :user } else { :label }
}

pub data KeepEntry { text: List<u8>, line_number: Int }

// An entry that's spelled by the first `size` tokens.
pub data Match { entry: Entry, size: Int }

// The entries that end at a node. If one is listed twice, the first counts.
data Node {
  id: Int,
  user: Entry? = none,
  domain: Entry? = none,
  with_any_ending: Int? = none,  // The index of a name that makes an entry with each ending.
  is_kept: Bool = false,
}

// A node's id, and the folded token that leads on from it.
data Step { from: Int, token: List<u8> }

const root = 0

pub type NameList {
  pub readonly names: List<List<u8>> = [],
  pub readonly keep_entries: List<KeepEntry> = [],
  nodes: Map<Step, Node> = Map(),
}

pub fn NameList.new() -> NameList { NameList {} }

pub fn NameList.add(edit self, kind: Kind, name: [u8], with_any_ending: Bool = false) {
  entry = Entry { class: class_of(kind, name), index: @names.size }
  @edit_node(name, (edit node) => {
    match kind {
      :user => node.user = node.user else entry
      :label => node.domain = node.domain else entry
    }

    if with_any_ending { node.with_any_ending = node.with_any_ending else entry.index }
  })

  @names.push(name)
}

pub fn NameList.keep(edit self, take entry: KeepEntry) {
  @edit_node(entry.text, (edit node) => { node.is_kept = true })
  @keep_entries.push(entry)
}

// Adds the text's tokens to the tree, and changes the node at which they end.
fn NameList.edit_node(edit self, text: [u8], change: fn(edit Node)) {
  var from = root
  for token in tokens.split(text) {
    var step = Step { from, token: [] }
    tokens.add_folded(edit step.token, text[token.start..token.end])
    new_id = @nodes.size + 1
    edit node = @nodes.get_or_insert(step, Node { id: new_id })
    from = node.id
    if token.end == text.size { change(edit node) }
  }
}

fn class_of(kind: Kind, name: [u8]) -> Class {
  if kind == :user { :user } else if name.has('.') { :dotted_domain } else { :plain_domain }
}

// Returns each entry that these tokens of the text begin with, in any capitals. Of two that
// are spelled alike, one that was listed whole comes first.
pub fn NameList.matches(self, text: [u8], run: [Token]) -> List<Match> {
  var matches = List<Match>(), with_endings = List<Match>(), step = Step { from: root, token: [] }
  for at, token in run {
    node = @follow(edit step, text[token.start..token.end]) else break
    if node.user is some(entry) { matches.push(Match { entry, size: at + 1 }) }
    if node.domain is some(entry) { matches.push(Match { entry, size: at + 1 }) }
    if node.with_any_ending is some(index) { with_endings.append(endings(text, run, at, index)) }
  }

  matches + with_endings
}

// Returns the number of tokens in each `keep` entry that these tokens of the text begin with.
pub fn NameList.keep_sizes(self, text: [u8], run: [Token]) -> List<Int> {
  var sizes = List<Int>(), step = Step { from: root, token: [] }
  for at, token in run {
    node = @follow(edit step, text[token.start..token.end]) else break
    if node.is_kept { sizes.push(at + 1) }
  }

  sizes
}

// Moves `step` on by one token, and returns the node that it leads to.
fn NameList.follow(self, edit step: Step, token: [u8]) -> read Node? {
  step.token.clear()
  tokens.add_folded(edit step.token, token)
  node = try @nodes.get(step)
  step.from = node.id
  node
}

// Returns a match for each ending that an email would keep, after the label that ends with token
// `last`. So acme.co.uk has two.
fn endings(text: [u8], run: [Token], last: Int, index: Int) -> List<Match> {
  var matches = List<Match>()
  var labels: List<Span> = [Span { start: run[0].start, end: run[last].end }]
  for count in 1..=2 {
    [dot, label, ..] = run[last + 2 * count - 1..] else break
    if text[dot.start..dot.end] != ".".bytes { break }
    labels.push(Span { start: label.start, end: label.end })
    if name_text.ending_count(text, labels) == count {
      ending = text[run[last].end..label.end].lower_ascii()
      entry = Entry { class: :dotted_domain, index, ending }
      matches.push(Match { entry, size: last + 2 * count + 1 })
    }
  }

  matches
}
