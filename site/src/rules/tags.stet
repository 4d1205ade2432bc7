// The tags that name a tree's limbs in a close-up.
import locale
import ./calendar { first_of, month_of }
import ./geometry { Point }
import ./tree { Tree }

pub data Tag { label: Text, at: Point }

// A tag is tied halfway along its limb, or at the tip until the limb has grown that far.
pub fn month_tags(tree: Tree) -> List<Tag> {
  var tags = List<Tag>()
  for i, twig in tree.twigs {
    halfway = twig.depths.0.floor() + 0.55
    is_newest = i == tree.twigs.size - 1
    if twig.depths.0 < halfway and (twig.depths.1 >= halfway or is_newest) {
      tags.push(Tag { label: label_of(month_of(twig.week)), at: twig.wood.to })
    }
  }

  tags
}

fn label_of(month: Int) -> Text {
  first = first_of(month)
  name = locale.month_name(first.month, short: true)
  if first.month == 1 { "{name} {first.year}" } else { name }
}
