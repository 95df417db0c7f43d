// Drafts a list from the names that are known from elsewhere, and that stand alone in a log.
import ./inventions { Kind }
import ./list_format
import ./mapping { Mapping }
import ./name_list { Entry, NameList }
import ./names
import ./places

// All that it's to know has to be learned before anything is counted.
pub type Draft {
  list: NameList,
  listed_count: Int,  // The list's names up to here were given, so they aren't suggested.
  known: Set<(Kind, List<u8>)> = Set(),
  counts: Map<Entry, Int> = Map(),
}

pub fn Draft.new(take list: NameList) -> Draft { Draft { listed_count: list.names.size, list } }

pub fn Draft.learn_mapping(edit self, mapping: Mapping) {
  for kind in Kind.all {
    for original, _ in mapping.names(kind).stand_ins { @learn(kind, original) }
  }
}

// `text` has to end where a line does.
pub fn Draft.learn_log(edit self, text: [u8]) {
  for line in text.split_inclusive('\n') {
    (decoded, finds) = places.find_unlisted(@list, line)
    for find in finds {
      if find.what is :name(kind) { @learn(kind, decoded.text[find.start..find.end]) }
    }
  }
}

fn Draft.learn(edit self, kind: Kind, name: [u8]) {
  if @known.add((kind, copy name)) and (kind == :user or list_format.is_domain(name)) {
    @list.add(kind, names.lower_case(name), with_any_ending: kind == :label)
  }
}

// `text` has to end where a line does.
pub fn Draft.count(edit self, text: [u8]) {
  for line in text.split_inclusive('\n') {
    for name in places.find_listed(@list, line) {
      if name.entry.index >= @listed_count { @counts.increment(name.entry) }
    }
  }
}

pub fn Draft.text(self) -> Text {
  var rows = @counts.map((entry, count) => {
    (list_format.write_entry(entry.kind(), @list.names[entry.index] + entry.ending), count)
  })

  rows.sort_by(row => (-row.1, row.0[..]))
  rows.map(((entry, count)) => "{entry} # {count}\n").join("")
}
