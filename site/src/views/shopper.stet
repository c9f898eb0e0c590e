// Says who is waiting, and what their purchase will do.
import ../rules/game { Game }
import ../state/aim
import ../state/day
import ../state/turntable
import ../townsfolk
import ../words
import ./shine { ShineButton, Sparkle }

pub view ShopperNote() {
  <section class="note shopper" aria-label="Shopper">
    if day.game.shopper is some(shopper) {
      person = townsfolk.of(shopper)
      <header>
        <h2>{person.title}</h2>
        <span class="badge" class.danger={shopper.turns_left <= 1}>
          {words.countdown(shopper.turns_left)}
          <Sparkle/>
        </span>
      </header>
      <q class="muted">{person.remark}</q>
      <ShineButton/>
      <Steps outlook={aim.outlook}/>
      if aim.outlook.sale_leaves_cloth() {
        <p class="gain">"The sold room's mice will leave a cloth."</p>
      }
      <footer>
        <Outcome outlook={aim.outlook}/>
        <button class="link" on.click={show_sale()}>"Show me"</button>
      </footer>
    } else {
      <h2>"No more shoppers today"</h2>
      <p class="muted">"Every room stays where it is."</p>
      <ShineButton/>
    }
    if day.game.polish_refusal() is some(refusal) {
      <p class="muted refusal">{words.why_no_polish(refusal)}</p>
    }
  </section>
}

fn show_sale() {
  if aim.outlook.shopper is some(shopper) { turntable.face(shopper.target, day.game.heap.side) }
}

view Steps(outlook: Game) {
  <ol>
    for i, at in outlook.chute() key i {
      title = words.title(outlook.heap.rooms[at].kind)
      if i == 0 {
        <li class="sold"><i aria-hidden="true">"×"</i><span>"{title} is sold"</span></li>
      } else {
        <li><i aria-hidden="true">"{i}"</i><span>"{title} rolls down to storey {i}"</span></li>
      }
    }
  </ol>
}

view Outcome(outlook: Game) {
  (before, after) = (outlook.cheer(), outlook.after_sale().cheer())

  <p id="outcome" class.gain={after > before} class.loss={after < before}>
    "As things stand: {before} → {after} cheer"
  </p>
}
