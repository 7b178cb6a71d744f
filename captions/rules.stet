// Says what it means for captions to be right, for the claims about them.

import vectors { vec2 }
import ../counting/sets { Members, Sets }
import ../geometry/disc { Disc, is_on_rim }
import ../geometry/rect {
  Extent, Line, Rect, clears_disc, clears_line, clears_point, clears_rect, is_inside, is_outside,
}
import ../layout/canvas { Canvas }
import ../report { Drawn }
import ./caption { Caption, Placement }
import ./request { Owner, Request, Subject }

// The subject is the name of this set, or the exact count of this region, which has items.
pub spec fn is_subject_of(subject: Subject, owner: Owner, sets: Sets) -> Bool {
  match owner {
    :set(set) => subject is :name(name)
      and sets.names.get(set) == name
      and any members, _ in sets.counts { members.has(set) }
    :region(members) => subject is :count(names, count)
      and sets.counts.get(members) == count
      and names.size == members.size
      and every i in 0..members.size { sets.names.get(members[i]) == names[i] }
  }
}

pub spec fn can_be_asked_for(subject: Subject, sets: Sets) -> Bool {
  any owner: Owner { is_subject_of(subject, owner, sets) }
}

// There's a caption for each request, and it keeps every rule below.
pub spec fn are_right(
  captions: [Caption],
  requests: [Request],
  canvas: Canvas,
  discs: [Disc],
  drawn: Map<Members, Drawn>,
) -> Bool {
  captions.size == requests.size
    and never_collide(captions, canvas)
    and keep_margins(captions, requests, drawn)
    and every i, caption in captions {
      caption.subject == requests[i].subject
        and keeps_size(caption.placement, requests[i].size)
        and is_true_to(caption.placement, requests[i].owner, discs, drawn)
        and keeps_off_labels(caption.placement, requests[i].owner, drawn)
        and shows_which_set(caption.placement, requests[i].owner, discs)
    }
}

pub spec fn never_collide(captions: [Caption], canvas: Canvas) -> Bool {
  every i, caption in captions {
    is_on_canvas(caption.placement, canvas)
      and every j, other in captions { i == j or keeps_off(caption.placement, other.placement) }
  }
}

pub spec fn keeps_size(placement: Placement, size: Extent?) -> Bool {
  size is some(asked) and match placement {
    :inside(box) | :callout(box, _) => box.width == asked.width and box.height == asked.height
    :left_out(_) => true
  }
}

spec fn is_on_canvas(placement: Placement, canvas: Canvas) -> Bool {
  match placement {
    :inside(box) | :callout(box, _) => box.left >= canvas.padding
      and box.top >= canvas.padding
      and box.left + box.width <= canvas.width - canvas.padding
      and box.top + box.height <= canvas.height - canvas.padding
    :left_out(_) => true
  }
}

// Neither the box nor the line of one caption runs into those of another.
spec fn keeps_off(placement: Placement, other: Placement) -> Bool {
  (if placement is :inside(box) | :callout(box, _)
      and other is :inside(other_box) | :callout(other_box, _) {
    are_apart(box, other_box)
  })
    and (if placement is :callout(_, line) and other is :inside(box) | :callout(box, _) {
      line.misses(box)
    })
    and if placement is :callout(_, line) and other is :callout(_, other_line) {
      line.avoids(other_line)
    }
}

spec fn are_apart(a: Rect, b: Rect) -> Bool {
  a.left + a.width <= b.left
    or b.left + b.width <= a.left
    or a.top + a.height <= b.top
    or b.top + b.height <= a.top
}

pub spec fn keep_margins(
  captions: [Caption],
  requests: [Request],
  drawn: Map<Members, Drawn>,
) -> Bool {
  captions.size == requests.size and every i, caption in captions {
    every j, other in captions {
      i == j
        or keeps_margin(
          caption.placement,
          requests[i].owner,
          other.placement,
          requests[j].owner,
          drawn,
        )
    }
  }
}

// A line stays its margin away from another caption's box, and the smaller of their margins away
// from its line.
pub spec fn keeps_margin(
  placement: Placement,
  owner: Owner,
  other: Placement,
  other_owner: Owner,
  drawn: Map<Members, Drawn>,
) -> Bool {
  :callout(box, line) = placement else return true
  margin = margin_of(box, owner, drawn)
  match other {
    :inside(other_box) => clears_rect(line, other_box, margin)
    :callout(other_box, other_line) => clears_rect(line, other_box, margin)
      and clears_line(line, other_line, min(margin, margin_of(other_box, other_owner, drawn)))
    :left_out(_) => true
  }
}

// From every other region's label point, whether or not it has items, a line stays away by its
// margin or half that point's room, whichever is less.
pub spec fn keeps_off_labels(
  placement: Placement,
  owner: Owner,
  drawn: Map<Members, Drawn>,
) -> Bool {
  :callout(box, line) = placement else return true
  every members, shown in drawn {
    if shown.label is some(label) and not (owner is :region(own) and own == members) {
      clears_point(
        line,
        vec2(label.x, label.y),
        min(margin_of(box, owner, drawn), label.room / 2.0),
      )
    }
  }
}

pub spec fn margin_of(box: Rect, owner: Owner, drawn: Map<Members, Drawn>) -> F64 {
  eighth = min(box.width, box.height) / 8.0
  if owner is :region(members) and drawn.get(members)?.label is some(label) {
    min(eighth, label.room / 2.0)
  } else {
    eighth
  }
}

// If a name's box is nearer to another set's circle than a quarter of its shorter side, its line is
// at least that long.
pub spec fn shows_which_set(placement: Placement, owner: Owner, discs: [Disc]) -> Bool {
  :callout(box, line) = placement else return true
  :set(own) = owner else return true
  quarter = min(box.width, box.height) / 4.0
  every set, disc in discs {
    set == own or clears_disc(box, disc, quarter) or line.length() >= quarter
  }
}

// The caption is in its owner's region, points at its owner, or gives the true reason for neither.
pub spec fn is_true_to(
  placement: Placement,
  owner: Owner,
  discs: [Disc],
  drawn: Map<Members, Drawn>,
) -> Bool {
  is_missing = owner is :region(members) and drawn.get(members)?.label is none
  match placement {
    :inside(box) => every set, disc in discs {
      if is_among(set, owner) { is_inside(box, disc) } else { is_outside(box, disc) }
    }
    :callout(box, line) => (every disc in discs { is_outside(box, disc) })
      and box.has_on_edge(line.from)
      and line.misses(box)
      and ends_at(line, owner, discs, drawn)
    :left_out(reason) => (reason is :cant_be_seen) == is_missing
  }
}

spec fn is_among(set: Int, owner: Owner) -> Bool {
  match owner {
    :set(own) => set == own
    :region(members) => members.has(set)
  }
}

spec fn ends_at(line: Line, owner: Owner, discs: [Disc], drawn: Map<Members, Drawn>) -> Bool {
  match owner {
    :set(set) => discs.get(set) is some(disc) and is_on_rim(line.to, disc)
    :region(members) =>
      drawn.get(members)?.label is some(label) and line.to.x == label.x and line.to.y == label.y
  }
}
