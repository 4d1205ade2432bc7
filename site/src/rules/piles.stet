// When the orchard is shaken, each blossom drops one petal into the pile for its weekday.
import math { pi }
import ./calendar { Day, Weekday, weekday_of }
import ./geometry { Point, wobble }
import ./layout { Frame }
import ./tree { Tree }

// `from` is the blossom's place on its tree.
pub data Petal { tree_id: Int, day: Day, from: Point }

pub fn petals_of(trees: [Tree]) -> List<Petal> {
  claim never panics
  claim result.size == trees.sum(tree => tree.blossoms.size)

  // A petal keeps its blossom's day, so it falls into that weekday's pile.
  claim every weekday: Weekday {
    result.count(petal => weekday_of(petal.day) == weekday)
      == trees.sum(tree => tree.blossoms.count(it => weekday_of(it.day) == weekday))
  }

  claim every petal in result {
    any tree in trees {
      tree.id == petal.tree_id
        and any it in tree.blossoms { it.day == petal.day and identical(it.at, petal.from) }
    }
  }

  trees.flat_map(tree => tree.blossoms.map(it => Petal {
    tree_id: tree.id,
    day: it.day,
    from: it.at,
  }))
}

// Monday's pile is first, and each has its oldest petal at the bottom.
pub fn sort_into_piles(petals: [Petal]) -> List<List<Petal>> {
  claim never panics
  claim result.size == 7
  claim every weekday, pile in result {
    is_permutation(pile, petals.filter(petal => weekday_of(petal.day) == weekday))
  }

  // No petal is lost, and none is counted twice.
  claim result.sum(pile => pile.size) == petals.size

  var piles = List.filled(7, List<Petal>())
  for petal in petals { piles[weekday_of(petal.day)].push(petal) }
  for edit pile in piles { pile.sort_by(petal => petal.day) }
  piles
}

// The piles stand this far above the bottom of the frame, which leaves room for their labels.
const label_height = 46.0

// How far apart petals lie. It's the same in every pile, so a pile's area shows its count.
pub fn spacing(largest_pile: Int, frame: Frame) -> F64 {
  min(frame.width / 7.0 * 0.46, frame.height * 0.12) / max(F64(largest_pile).sqrt(), 5.0)
}

// A pile grows in shells of 1, 3, 5 and more petals, each of which is laid from the ground up.
pub fn resting_place(weekday: Weekday, rank: Int, gap: F64, frame: Frame) -> Point {
  shell = F64(rank).sqrt().floor()
  order = rank - (shell * shell).to_int_clamped()
  height = F64(order / 2)
  across = (shell - height) * (if order % 2 == 0 { -1.0 } else { 1.0 })
  Point {
    x: frame.width * (F64(weekday) + 0.5) / 7.0 + gap * (across + 0.35 * wobble(weekday, rank, 1)),
    y: frame.height - label_height - gap * 1.4 * (height + 0.5 + 0.3 * wobble(weekday, rank, 2)),
  }
}

// A petal's place when it's `share` of the way down. It swings from side to side as it falls.
pub fn in_flight(from: Point, to: Point, share: F64, day: Day) -> Point {
  swing = (share * 9.0 + F64(day)).sin() * (share * pi).sin() * 22.0
  Point {
    x: from.x + (to.x - from.x) * share * (2.0 - share) + swing,
    y: from.y + (to.y - from.y) * share * (0.4 + 0.6 * share),
  }
}
