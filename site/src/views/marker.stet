// A ring round the twig that's being pointed at, and the story of its week.
import ../rules/words
import ../state/picture
import ../state/viewing

pub view Marker() {
  place = picture.place else return
  (tree, plot) = (picture.trees[place], picture.plots[place])

  if viewing.focus is none { return }
  if tree.twigs.find_where(twig => viewing.week == twig.week) is some(i) {
    middle = plot.place(tree.twigs[i].middle())
    <div
      class="ring"
      style.left="{middle.x}px"
      style.top="{middle.y}px"
      style.width="{84.0 * plot.scale}px"
    ></div>
    <p class="story">{words.story(tree.verdicts[i], tree.verdicts)}</p>
  } else {
    <p class="story">"Each limb is a month, and each twig a week. Point at one."</p>
  }
}
