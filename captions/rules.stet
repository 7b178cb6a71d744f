// Says what it means for captions to be right, for the claims about them. `lay_out_with_captions`
// claims `are_right`. Each rule for a placed caption is enforced by the check of the same name in
// page.stet, which is written separately so that one slip can't change both.

import vectors { vec2 }
import ../counting/sets { Sets }
import ../geometry/disc { is_on_rim }
import ../geometry/rect {
  Extent, Line, Rect, clears_disc, clears_line, clears_point, clears_rect, is_inside, is_outside,
}
import ./caption { Caption, Placement }
import ./request { Owner, Request, Subject }
import ./scene { Scene }

// The subject is the name of this set, or the exact count of this region, which has items.
pub spec fn is_subject_of(subject: Subject, owner: Owner, sets: Sets) -> Bool {
  match owner {
    :set(set) => subject is :name(name)
      and sets.names.get(set) == name
      and any members, _ in sets.counts { members.has(set) }
    :region(members) => subject is :count(names, count)
      and sets.counts.get(members) == count
      and names.size == members.size
      and every i in 0..members.size { sets.names.get(members[i]) == names[i] }
  }
}

pub spec fn can_be_asked_for(subject: Subject, sets: Sets) -> Bool {
  any owner: Owner { is_subject_of(subject, owner, sets) }
}

// There's a caption for each request, and it keeps every rule below.
pub spec fn are_right(captions: [Caption], requests: [Request], scene: Scene) -> Bool {
  captions.size == requests.size and every i, caption in captions {
    (placement, owner) = (caption.placement, requests[i].owner)
    caption.subject == requests[i].subject
      and gives_true_reason(placement, owner, scene)
      and is_on_canvas(placement, scene)
      and (if placement is :callout(box, _) { line_misses(placement, box) })
      and answers(placement, requests[i], scene)
      and every j, other in captions {
        if i != j {
          avoids_collision(placement, other.placement)
            and line_clears_caption(placement, owner, other.placement, requests[j].owner, scene)
        }
      }
  }
}

// A caption that's left out says "can't be seen" just if it's the count of a region with no label.
// It has no mark to check, and `placement_of` gives the reason.
spec fn gives_true_reason(placement: Placement, owner: Owner, scene: Scene) -> Bool {
  :left_out(reason) = placement else return true
  is_missing = owner is :region(members) and scene.drawn.get(members)?.label is none
  (reason is :cant_be_seen) == is_missing
}

spec fn is_on_canvas(placement: Placement, scene: Scene) -> Bool {
  canvas = scene.canvas
  match placement {
    :inside(box) | :callout(box, _) => box.left >= canvas.padding
      and box.top >= canvas.padding
      and box.left + box.width <= canvas.width - canvas.padding
      and box.top + box.height <= canvas.height - canvas.padding
    :left_out(_) => true
  }
}

spec fn line_misses(placement: Placement, box: Rect) -> Bool {
  if placement is :callout(_, line) { line.misses(box) }
}

// Neither the box nor the line of one caption runs into those of another.
spec fn avoids_collision(placement: Placement, other: Placement) -> Bool {
  (if placement is :inside(box) | :callout(box, _)
      and other is :inside(other_box) | :callout(other_box, _) {
    are_apart(box, other_box) and line_misses(placement, other_box) and line_misses(other, box)
  })
    and if placement is :callout(_, line) and other is :callout(_, other_line) {
      line.avoids(other_line)
    }
}

spec fn are_apart(a: Rect, b: Rect) -> Bool {
  a.left + a.width <= b.left
    or b.left + b.width <= a.left
    or a.top + a.height <= b.top
    or b.top + b.height <= a.top
}

// A line stays its margin away from another caption's box, and the smaller of their margins away
// from its line.
spec fn line_clears_caption(
  placement: Placement,
  owner: Owner,
  other: Placement,
  other_owner: Owner,
  scene: Scene,
) -> Bool {
  :callout(box, line) = placement else return true
  margin = margin_of(box, owner, scene)
  match other {
    :inside(other_box) => clears_rect(line, other_box, margin)
    :callout(other_box, other_line) => clears_rect(line, other_box, margin)
      and clears_line(line, other_line, min(margin, margin_of(other_box, other_owner, scene)))
    :left_out(_) => true
  }
}

pub spec fn margin_of(box: Rect, owner: Owner, scene: Scene) -> F64 {
  eighth = min(box.width, box.height) / 8.0
  if owner is :region(members) and scene.drawn.get(members)?.label is some(label) {
    min(eighth, label.room / 2.0)
  } else {
    eighth
  }
}

// The caption has the size that was asked for, and can't be taken for another set's or region's.
spec fn answers(placement: Placement, request: Request, scene: Scene) -> Bool {
  keeps_size(placement, request.size)
    and line_clears_labels(placement, request.owner, scene)
    and points_at_owner(placement, request.owner, scene)
    and shows_which_set(placement, request.owner, scene)
}

pub spec fn keeps_size(placement: Placement, size: Extent?) -> Bool {
  size is some(asked) and match placement {
    :inside(box) | :callout(box, _) => box.width == asked.width and box.height == asked.height
    :left_out(_) => true
  }
}

// From every other region's label point, whether or not it has items, a line stays away by its
// margin or half that point's room, whichever is less.
spec fn line_clears_labels(placement: Placement, owner: Owner, scene: Scene) -> Bool {
  :callout(box, line) = placement else return true
  margin = margin_of(box, owner, scene)
  every members, shown in scene.drawn {
    if shown.label is some(label) and not (owner is :region(own) and own == members) {
      clears_point(line, vec2(label.x, label.y), min(margin, label.room / 2.0))
    }
  }
}

// The box is wholly in its owner's region, or is outside every circle with a line to its owner.
spec fn points_at_owner(placement: Placement, owner: Owner, scene: Scene) -> Bool {
  match placement {
    :inside(box) => every set, disc in scene.discs {
      if is_among(set, owner) { is_inside(box, disc) } else { is_outside(box, disc) }
    }
    :callout(box, line) => (every disc in scene.discs { is_outside(box, disc) })
      and box.has_on_edge(line.from)
      and ends_at(line, owner, scene)
    :left_out(_) => true
  }
}

spec fn is_among(set: Int, owner: Owner) -> Bool {
  match owner {
    :set(own) => set == own
    :region(members) => members.has(set)
  }
}

spec fn ends_at(line: Line, owner: Owner, scene: Scene) -> Bool {
  match owner {
    :set(set) => scene.discs.get(set) is some(disc) and is_on_rim(line.to, disc)
    :region(members) => scene.drawn.get(members)?.label is some(label)
      and line.to.x == label.x
      and line.to.y == label.y
  }
}

// If a name's box is nearer to another set's circle than a quarter of its shorter side, its line is
// at least that long.
spec fn shows_which_set(placement: Placement, owner: Owner, scene: Scene) -> Bool {
  :callout(box, line) = placement else return true
  :set(own) = owner else return true
  quarter = min(box.width, box.height) / 4.0
  every set, disc in scene.discs {
    set == own or clears_disc(box, disc, quarter) or line.length() >= quarter
  }
}
