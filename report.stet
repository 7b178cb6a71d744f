// Compares what a picture shows with what's true. It measures the finished discs, so it takes
// nothing on trust from the code that arranged them.

import ./counting/sets { Members, Sets, names_of }
import ./geometry/disc { Disc }
import ./geometry/faces { find_faces }
import ./geometry/label { roomiest_spot }

// A label that stays within `room` of this point is wholly inside its region.
pub data Label { x: F64, y: F64, room: F64 }

pub type Fault =
  // The region has items, but isn't drawn, or is too thin to see.
  | missing
  | drawn_though_empty
  | wrong_size

// The items that are in these sets and in no other.
pub data Region {
  sets: List<Text>,
  // The exact number of items.
  wanted: Int,
  // The number of items that the region's area stands for.
  drawn: F64,
  // It's none if the region can't be seen.
  label: Label?,
  fault: Fault?,
}

pub Region is Shown {
  fn text(self) -> Text {
    verdict = match @fault {
      none => ""
      some(:missing) => " (missing)"
      some(:drawn_though_empty) => " (drawn though empty)"
      some(:wrong_size) => " (wrong size)"
    }

    "{@sets.join(" & ")} only: wanted {@wanted}, drawn {@drawn.to_fixed(1)}{verdict}"
  }
}

// What the picture shows of one region.
pub data Drawn { size: F64, label: Label? }

// Returns every region that has any area. Only those that are min_width wide somewhere get a label.
pub fn measure(discs: [Disc], area_per_item: F64, min_width: F64) -> Map<Members, Drawn> {
  var drawn = Map<Members, Drawn>()
  for members, face in find_faces(discs) {
    area = face.area(discs)
    if area <= 0.0 { continue }

    spot = roomiest_spot(discs, members, face)
    is_visible = spot.room > 0.0 and 2.0 * spot.room >= min_width
    label: Label? = if is_visible {
      Label { x: spot.point.x, y: spot.point.y, room: spot.room }
    } else {
      none
    }

    drawn[members] = Drawn { size: area / area_per_item, label }
  }

  drawn
}

// Lists each region that has items or is drawn, starting with those of the fewest sets.
pub fn compare(sets: Sets, drawn: Map<Members, Drawn>, tolerance: F64) -> List<Region> {
  claim result.sum(region => region.wanted) == sets.total
  claim every region in result { is_judged_fairly(region, tolerance) }

  // Nothing that has items is left out, and it's never passed off as visible when it isn't drawn.
  claim every members, count in sets.counts {
    any region in result {
      region.sets == names_of(sets.names, members)
        and region.wanted == count
        and (drawn.has(members) or region.fault is some(:missing))
    }
  }

  // Nothing that's drawn goes unreported if it has no items.
  claim every members, _ in drawn {
    sets.counts.has(members) or any region in result {
      region.sets == names_of(sets.names, members) and region.fault is some(:drawn_though_empty)
    }
  }

  wanted = sets.counts.entry_list().map(entry => (copy entry.key, entry.value))
  empty =
    drawn.keys().filter(members => not sets.counts.has(members)).map(members => (copy members, 0))

  // The empty regions add nothing to the total.
  prove wanted.sum(entry => entry.1) == sets.total and empty.sum(entry => entry.1) == 0

  listed = (wanted + empty).sorted_by(((members, _)) => (members.size, members[..]))

  // Nor does sorting change it.
  prove listed.sum(entry => entry.1) == sets.total

  listed.map(((members, count)) => {
    shown = drawn.get(members) else Drawn { size: 0.0, label: none }
    Region {
      sets: names_of(sets.names, members),
      wanted: count,
      drawn: shown.size,
      label: shown.label,
      fault: fault_of(count, shown, tolerance),
    }
  })
}

fn fault_of(wanted: Int, drawn: Drawn, tolerance: F64) -> Fault? {
  if wanted == 0 { return :drawn_though_empty }
  if drawn.label is none { return :missing }
  if (drawn.size - F64(wanted)).abs() <= tolerance * F64(wanted) { none } else { :wrong_size }
}

pub spec fn is_judged_fairly(region: Region, tolerance: F64) -> Bool {
  is_close = (region.drawn - F64(region.wanted)).abs() <= tolerance * F64(region.wanted)
  match region.fault {
    none => region.wanted > 0 and region.label is not none and is_close
    some(:missing) => region.wanted > 0 and region.label is none
    some(:drawn_though_empty) => region.wanted == 0
    some(:wrong_size) => region.wanted > 0 and region.label is not none and not is_close
  }
}
