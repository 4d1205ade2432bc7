import locale
import ../state/picture

pub view PileLabels() {
  live largest = picture.piles.map(pile => pile.size).max() else 0

  <ol aria-label="Petals by weekday" class="piles">
    for weekday, pile in picture.piles key weekday {
      <li class.largest={pile.size == @largest and @largest > 0}>
        <span>{locale.weekday_name(weekday + 1, short: true)}</span>
        " "
        <strong>{locale.number(pile.size)}</strong>
      </li>
    }
  </ol>
}
