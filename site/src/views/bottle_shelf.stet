// Every bottle with milk in it or a feed to finish. They keep their order, so that none moves under
// a thumb.
import icons { Icon }
import ../rules/family { Twin }
import ../state
import ./bottle_card { BottleCard }
import ./make_sheet { MakeSheet }

pub view BottleShelf() {
  var is_making = false

  <section class="shelf" aria-label="Bottles">
    <header>
      <h2>"Bottles"</h2>
      <button on.click={@is_making = true}><Icon name={icons.plus}/>"Make bottles"</button>
    </header>
    if state.on_shelf.is_empty() {
      <p class="none">"There are no bottles. Log each one as you make it, and its clocks start."</p>
    }
    <ul>
      for bottle in state.on_shelf key bottle.id() {
        <BottleCard
          bottle={bottle}
          first_for={Twin.all.filter(
            twin => state.suggestions[Int(twin)]?.bottle.id() == bottle.id()
          )}
        />
      }
    </ul>
    if @is_making { <MakeSheet on.close={@is_making = false}/> }
  </section>
}
