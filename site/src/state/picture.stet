// The trees that are in the picture, and where they stand.
import ../rules/geometry { ease }
import ../rules/layout { Frame, close_in, whole_orchard }
import ../rules/piles { Petal, petals_of, sort_into_piles }
import ../rules/tree { grow }
import ./clock
import ./keeper
import ./motion
import ./replay
import ./shake
import ./viewing

pub var frame = Frame {}

// The picture is always framed for today's trees, so that in a replay they grow into it.
live grown = keeper.orchard.habits.map(habit => grow(habit, clock.today))

pub live trees = if replay.is_past {
  keeper.orchard.habits.map(habit => grow(habit, replay.day))
} else {
  @grown
}

// This goes from 0 for the whole orchard to 1 for a close-up of `subject`, which is kept on the way
// back out.
pub var closeness = 0.0
var subject: Int? = none

live focus_id = viewing.focus?.id
live wide_plots = whole_orchard(@grown, @frame)

// The subject's position among the trees.
pub live place = @grown.find_where(tree => @subject == tree.id)

pub live plots = match @place {
  some(i) => close_in(@wide_plots, i, @grown[i], @frame, ease(@closeness))
  none => @wide_plots
}

live has_loose_petals = shake.is_shaken or shake.fall > 0.0

pub live piles: List<List<Petal>> = if @has_loose_petals {
  sort_into_piles(petals_of(@trees.filter(tree => @focus_id is none or @focus_id == tree.id)))
} else {
  []
}

task follow_focus {
  restart on @focus_id

  if @focus_id is some(id) { @subject = id }
  await motion.animate(
    @closeness,
    if @focus_id is none { 0.0 } else { 1.0 },
    1.6,
    at => @closeness = at,
  )
}

pub fn resize(to: Frame) { @frame = to }
