// Finds out which captions a caller wants, and how large each one is.

import ../counting/sets { Members, Sets, names_of }
import ../geometry/rect { Extent }
import ./rules { can_be_asked_for, is_subject_of }

// What a caption is for.
pub type Subject =
  | name(Text)
  // These are a region's sets, and the number of items that it has.
  | count(List<Text>, Int)

pub Subject is Shown {
  fn text(self) -> Text {
    match self {
      :name(name) => "the name of {name}"
      :count(names, _) => "the count of {names.join(" & ")} only"
    }
  }
}

pub data BadCaptionSize { subject: Subject }

pub BadCaptionSize is Shown {
  fn text(self) -> Text {
    "{@subject} needs a width and a height that are finite and above 0"
  }
}

// This is a subject, by the positions of its sets.
pub type Owner = set(Size) | region(Members)

// Returns the region that a caption is in, if it's inside.
pub fn Owner.home(self) -> Members {
  match self {
    :set(set) => [set]
    :region(members) => members
  }
}

pub data Request { subject: Subject, owner: Owner, size: Extent }

// The names come first, in the sets' order, and then the counts, in the regions' order.
pub fn ask(sets: Sets, size_of: pure fn(Subject) -> Extent?) -> List<Request> fails BadCaptionSize {
  claim fails == any subject: Subject {
    can_be_asked_for(subject, sets) and size_of(subject) is some(size) and not size.is_usable()
  }

  claim if succeeds {
    every request in result {
      is_subject_of(request.subject, request.owner, sets)
        and identical(size_of(request.subject), some(request.size))
    }
  }

  claim if succeeds {
    every subject: Subject {
      if can_be_asked_for(subject, sets) and size_of(subject) is not none {
        any request in result { request.subject == subject }
      }
    }
  }

  claim if succeeds { result.all_distinct(request => request.subject) }

  subjects = subjects_in(sets)
  var requests = List<Request>()
  for at, (subject, owner) in subjects {
    invariant every request in requests {
      is_subject_of(request.subject, request.owner, sets)
        and identical(size_of(request.subject), some(request.size))
        and any i in 0..at { subjects[i].0 == request.subject }
    }

    invariant every i in 0..at {
      if size_of(subjects[i].0) is some(size) {
        size.is_usable() and any request in requests { request.subject == subjects[i].0 }
      }
    }

    size = size_of(subject) else continue
    if not size.is_usable() { fail BadCaptionSize { subject } }
    requests.push(Request { subject, owner, size })
  }

  requests
}

fn subjects_in(sets: Sets) -> List<(Subject, Owner)> {
  claim every (subject, owner) in result {
    is_subject_of(subject, owner, sets) and can_be_asked_for(subject, sets)
  }

  claim every subject: Subject {
    if can_be_asked_for(subject, sets) {
      any entry in result { entry.0 == subject }
    }
  }

  claim result.all_distinct(entry => entry.0)

  names_in(sets) + counts_in(sets)
}

fn names_in(sets: Sets) -> List<(Subject, Owner)> {
  claim every (subject, owner) in result {
    owner is :set(_) and is_subject_of(subject, owner, sets)
  }

  claim every set in 0..sets.names.size {
    if any members, _ in sets.counts { members.has(set) } {
      any entry in result { entry.0 is :name(name) and name == sets.names[set] }
    }
  }

  claim result.all_distinct(entry => entry.0)

  var names = List<(Subject, Owner)>()
  for set, name in sets.names {
    if sets.counts.any((members, _) => members.has(set)) { names.push((:name(name), :set(set))) }
  }

  names
}

fn counts_in(sets: Sets) -> List<(Subject, Owner)> {
  claim every (subject, owner) in result {
    owner is :region(_) and is_subject_of(subject, owner, sets)
  }

  claim every members, _ in sets.counts {
    any entry in result { entry.1 is :region(own) and own == members }
  }

  claim result.all_distinct(entry => entry.1)

  regions = sets.counts.entry_list().sorted_by(region => (region.key.size, region.key[..]))
  regions.map(
    region => (
      Subject.count(names_of(sets.names, region.key), region.value),
      Owner.region(region.key),
    )
  )
}
