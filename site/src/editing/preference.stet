// Chooses among the layouts that a typed size could give.
import ../rules/home { Home }
import ./harm_checks { Subject, keeps_walls, rearranges, slides_own_room }
import ./harms { does_no_harm }
import ./openings { wall_thickness }

// Of the usual layouts that open and thin no wall, the one that changes least. If some wall has to
// change, a thicker one is the safer mistake.
pub fn first_choice(home: Home, usual: [Home], subject: Subject) -> Home? {
  usual.filter(it => keeps_walls(home, it, subject)).min_by(it => amount_of_change(home, it))
}

// The best of the layouts that do no harm. In order of importance, the best
// 1. slides neither of a wall's own rooms past a neighbor,
// 2. is the first choice,
// 3. changes least, and
// 4. is the earliest, with the usual ones first.
pub fn best_of(home: Home, usual: [Home], others: [Home], subject: Subject) -> Home? {
  claim match result {
    some(best) => (usual.has(best) or others.has(best)) and does_no_harm(home, best, subject)
    none => (every it in usual { not does_no_harm(home, it, subject) })
      and every it in others { not does_no_harm(home, it, subject) }
  }

  first = first_choice(home, usual, subject)

  // Nothing could beat this, and it's slow to check the rest.
  if first is some(it)
      and not rearranges(home, it, subject)
      and not slides_own_room(home, it, subject) {
    return it
  }

  (usual + others)
    .filter(it => not rearranges(home, it, subject) and keeps_walls(home, it, subject))
    .min_by(it => (slides_own_room(home, it, subject), it != first, amount_of_change(home, it)))
}

// It's less if fewer rooms are parted, and then if fewer doorways' walls change.
fn amount_of_change(before: Home, after: Home) -> (Int, Int) {
  still_joined = joins(after).sum(row => row.count(is_open => is_open))
  (-still_joined, walls_changed(before, after))
}

fn walls_changed(before: Home, after: Home) -> Int {
  var changed = 0
  for door, _ in before.doors {
    was = wall_thickness(before, door) else continue
    if wall_thickness(after, door) != was { changed += 1 }
  }

  changed
}

// For each pair of rooms, whether there's no wall between them.
pub fn joins(home: Home) -> List<List<Bool>> {
  home.rooms.map(one => home.rooms.map(other => one.rect().adjoins(other.rect())))
}
