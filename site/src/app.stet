import icons { Icon }
import router
import site
import ./book
import ./saved
import ./shelf { Shelf }
import ./tweed
import ./workroom { Workroom }

const config = site.Config { base: "./" }

// An address that names no remnant gets the one that was last worked on, or else the first.
var resumed = saved.ledger.value.last_worked
live wanted = router.query("remnant") else @resumed
live place = book.remnants.find_where(remnant => remnant.id == @wanted) else 0
live remnant = book.remnants[@place]

view Page() {
  var shows_shelf = false

  <div class="page">
    <tweed.Looms/>
    <header class="masthead">
      <h1>"Recut the Checked Tweed"</h1>
      <button class="ghost" on.click={@shows_shelf = true}>
        <Icon name={icons.layout_grid}/>"Remnants"
      </button>
    </header>
    <Workroom
      key={@remnant.id}
      remnant={@remnant}
      number={@place + 1}
      next={book.remnants.get(@place + 1)}
      on.browse={@shows_shelf = true}
    />
    if @shows_shelf {
      <Shelf current={@remnant.id} on.close={@shows_shelf = false}/>
    }
  </div>
}
