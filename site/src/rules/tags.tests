import messages
import ./fixtures { kept, on }
import ./tree { grow }

with Intl = messages.English {}

test "each limb has one tag, even if it has only one twig" {
  tree = grow(kept("2026-11-25", 3, ""), on("2027-03-01"))
  expect month_tags(tree).map(tag => tag.label) == ["Nov", "Dec", "Jan 2027", "Feb", "Mar"]
}
