// Finds out which captions a caller wants, and how large each one is.

import ../counting/sets { Members, Sets, names_of }
import ../geometry/rect { Extent }

// What a caption is for.
pub type Subject =
  | name(Text)
  // These are a region's sets, and the number of items that it has.
  | count(List<Text>, Int)

pub Subject is Shown {
  fn text(self) -> Text {
    match self {
      :name(name) => "the name of {name}"
      :count(names, _) => "the count of {names.join(" & ")} only"
    }
  }
}

pub data BadCaptionSize { subject: Subject }

pub BadCaptionSize is Shown {
  fn text(self) -> Text {
    "{@subject} needs a width and a height that are finite and above 0"
  }
}

// This is a subject, by the positions of its sets.
pub type Owner = set(Size) | region(Members)

// Returns the region that a caption is in, if it's inside.
pub fn Owner.home(self) -> Members {
  match self {
    :set(set) => [set]
    :region(members) => members
  }
}

pub data Request { subject: Subject, owner: Owner, size: Extent }

// The names come first, in the sets' order, and then the counts, in the regions' order.
pub fn ask(sets: Sets, size_of: pure fn(Subject) -> Extent?) -> List<Request> fails BadCaptionSize {
  var requests = List<Request>()
  for (subject, owner) in names_in(sets) + counts_in(sets) {
    size = size_of(subject) else continue
    if not size.is_usable() { fail BadCaptionSize { subject } }
    requests.push(Request { subject, owner, size })
  }

  requests
}

fn names_in(sets: Sets) -> List<(Subject, Owner)> {
  with_items = Set.of(sets.counts.keys().flat_map(members => copy members))
  List
    .filled_by(sets.names.size, set => set)
    .filter(set => with_items.has(set))
    .map(set => (Subject.name(sets.names[set]), Owner.set(set)))
}

fn counts_in(sets: Sets) -> List<(Subject, Owner)> {
  sets.counts.entry_list()
    .sorted_by(region => (region.key.size, region.key[..]))
    .map(
      region => (
        Subject.count(names_of(sets.names, region.key), region.value),
        Owner.region(region.key),
      )
    )
}
