// Compares what a picture shows with what's true. It measures the finished discs, so it takes
// nothing on trust from the code that arranged them.

import vectors { vec2 }
import ./counting/sets { Members, Sets, is_region, names_of }
import ./geometry/disc { Disc }
import ./geometry/faces { Face, find_faces }
import ./geometry/label { has_room, roomiest_spot }

// A label that stays within `room` of this point is wholly inside its region.
pub data Label { x: F64, y: F64, room: F64 }

pub type Fault =
  // The region has items, but isn't drawn, or is too thin to see.
  | missing
  | drawn_though_empty
  | wrong_size

// The items that are in these sets and in no other.
pub data Region {
  sets: List<Text>,
  // The exact number of items.
  wanted: Int,
  // The number of items that the region's area stands for.
  drawn: F64,
  // It's none if the region can't be seen.
  label: Label?,
  fault: Fault?,
}

pub Region is Shown {
  fn text(self) -> Text {
    verdict = match @fault {
      none => ""
      some(:missing) => " (missing)"
      some(:drawn_though_empty) => " (drawn though empty)"
      some(:wrong_size) => " (wrong size)"
    }

    "{@sets.join(" & ")} only: wanted {@wanted}, drawn {@drawn.to_fixed(1)}{verdict}"
  }
}

// What the picture shows of one region.
pub data Drawn { size: F64, label: Label? }

// Returns every region that has any area. Only those that are min_width wide somewhere get a label.
pub fn measure(discs: [Disc], area_per_item: F64, min_width: F64) -> Map<Members, Drawn> {
  claim every members, _ in result { is_region(members, discs.size) }

  // No face is left out for being small.
  claim every members: Members {
    result.has(members)
      == (find_faces(discs).get(members) is some(face) and not (face.area(discs) <= 0.0))
  }

  claim every members, shown in result {
    find_faces(discs).get(members) is some(face)
      and identical(shown.size, face.area(discs) / area_per_item)
  }

  // A region has a label just if a dot that's min_width wide fits at the best spot that was found.
  claim every members, face in find_faces(discs) {
    if result.get(members) is some(shown) {
      room = roomiest_spot(discs, members, face).room
      match shown.label {
        some(label) => label.room == room and 2.0 * room >= min_width
        none => not (room > 0.0 and 2.0 * room >= min_width)
      }
    }
  }

  // Whatever the search does, a label is never outside its region, or wrong about its room.
  claim every members, shown in result {
    if shown.label is some(label) { has_room(discs, members, vec2(label.x, label.y), label.room) }
  }

  var drawn = Map<Members, Drawn>()
  for members, face in find_faces(discs) {
    area = face.area(discs)
    if area <= 0.0 { continue }

    spot = roomiest_spot(discs, members, face)
    is_visible = spot.room > 0.0 and 2.0 * spot.room >= min_width
    label: Label? = if is_visible {
      Label { x: spot.point.x, y: spot.point.y, room: spot.room }
    } else {
      none
    }

    drawn[members] = Drawn { size: area / area_per_item, label }
  }

  drawn
}

// Lists each region that has items or is drawn, starting with those of the fewest sets.
// allow(slow-guard): it goes through the drawn regions anyway.
pub fn compare(sets: Sets, drawn: Map<Members, Drawn>, tolerance: F64) -> List<Region> {
  require every members, _ in drawn {
    every set in members { 0 <= set < sets.names.size }
  }

  claim result.sum(region => region.wanted) == sets.total
  claim every region in result { is_judged_fairly(region, tolerance) }

  // Nothing that has items is left out, and it's never passed off as visible when it isn't drawn.
  claim every members, count in sets.counts {
    any region in result {
      region.sets == names_of(sets.names, members)
        and region.wanted == count
        and (drawn.has(members) or region.fault is some(:missing))
    }
  }

  // Nothing that's drawn goes unreported if it has no items.
  claim every members, _ in drawn {
    sets.counts.has(members) or any region in result {
      region.sets == names_of(sets.names, members) and region.fault is some(:drawn_though_empty)
    }
  }

  claim is_report_of(result, sets, drawn)

  listed = wanted_sizes(sets, drawn)
  regions = listed.map(((members, count)) => {
    shown = drawn.get(members) else Drawn { size: 0.0, label: none }
    Region {
      sets: names_of(sets.names, members),
      wanted: count,
      drawn: shown.size,
      label: shown.label,
      fault: fault_of(count, shown, tolerance),
    }
  })

  prove every i in 0..listed.size { describes(regions[i], listed[i].0, sets, drawn) }
  regions
}

// Returns each region to list, in order, with the number of items that it has.
fn wanted_sizes(sets: Sets, drawn: Map<Members, Drawn>) -> List<(Members, Int)> {
  claim result.sum(entry => entry.1) == sets.total
  claim result.size
    == sets.counts.size + drawn.keys().count(members => not sets.counts.has(members))
  claim every (members, count) in result {
    (sets.counts.has(members) or drawn.has(members)) and count == (sets.counts.get(members) else 0)
  }

  claim every members: Members {
    if sets.counts.has(members) or drawn.has(members) {
      any entry in result { entry.0 == members }
    }
  }

  wanted = sets.counts.entry_list().map(entry => (copy entry.key, entry.value))
  empty =
    drawn.keys().filter(members => not sets.counts.has(members)).map(members => (copy members, 0))

  // Each region is in one list or the other.
  prove (every members, _ in sets.counts {
    any entry in wanted { entry.0 == members }
  })
    and every members, _ in drawn {
      sets.counts.has(members) or any entry in empty { entry.0 == members }
    }

  // Each has its own count.
  prove (every (members, count) in wanted { sets.counts.get(members) == count })
    and every (members, count) in empty {
      count == 0 and drawn.has(members) and not sets.counts.has(members)
    }

  // The empty regions add nothing to the total.
  prove wanted.sum(entry => entry.1) == sets.total and empty.sum(entry => entry.1) == 0

  listed = (wanted + empty).sorted_by(((members, _)) => (members.size, members[..]))

  // Nor does sorting change it.
  prove listed.sum(entry => entry.1) == sets.total

  listed
}

fn fault_of(wanted: Int, drawn: Drawn, tolerance: F64) -> Fault? {
  if wanted == 0 { return :drawn_though_empty }
  if drawn.label is none { return :missing }
  if (drawn.size - F64(wanted)).abs() <= tolerance * F64(wanted) { none } else { :wrong_size }
}

// Each region that has items or is drawn is listed once, with its own figures, and nothing else is.
pub spec fn is_report_of(regions: [Region], sets: Sets, drawn: Map<Members, Drawn>) -> Bool {
  regions.size == sets.counts.size + drawn.keys().count(members => not sets.counts.has(members))
    and (every members: Members {
      if sets.counts.has(members) or drawn.has(members) {
        any region in regions { describes(region, members, sets, drawn) }
      }
    })
    and every region in regions {
      any members: Members { describes(region, members, sets, drawn) }
    }
}

spec fn describes(
  region: Region,
  members: Members,
  sets: Sets,
  drawn: Map<Members, Drawn>,
) -> Bool {
  opaque
  has_names = region.sets.size == members.size
    and every i in 0..members.size { sets.names.get(members[i]) == region.sets[i] }
  is_as_drawn = match drawn.get(members) {
    some(shown) => identical(region.drawn, shown.size) and identical(region.label, shown.label)
    none => region.drawn == 0.0 and region.label is none
  }

  has_names and region.wanted == (sets.counts.get(members) else 0) and is_as_drawn
}

pub spec fn is_judged_fairly(region: Region, tolerance: F64) -> Bool {
  is_close = (region.drawn - F64(region.wanted)).abs() <= tolerance * F64(region.wanted)
  match region.fault {
    none => region.wanted > 0 and region.label is not none and is_close
    some(:missing) => region.wanted > 0 and region.label is none
    some(:drawn_though_empty) => region.wanted == 0
    some(:wrong_size) => region.wanted > 0 and region.label is not none and not is_close
  }
}
