// Where the village's cheer comes from.
import ../rules/cheer
import ../rules/game { marmalade_price }
import ../rules/room { Kind }
import ../state/day
import ../words
import ./portrait { Portrait }

pub view Census() {
  <ul class="census" aria-label="Cheer by room">
    for kind in Kind.all.filter(it => day.game.stall.bag().has(it)) {
      tally = cheer.of_kind(day.game.heap, kind)
      <li>
        <Portrait kind={kind}/>
        <span>"{words.title(kind)} ×{tally.rooms} "</span>
        <b>"{tally.cheer}"</b>
      </li>
    }
    jars = day.game.jars_sold()
    if jars > 0 {
      <li class="sales"><span>"Kitchens sold ×{jars} "</span><b>"{jars * marmalade_price}"</b></li>
    }
  </ul>
}
