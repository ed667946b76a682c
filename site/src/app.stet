import icons { Icon }
import router
import site
import ./book
import ./help { Help }
import ./saved
import ./shelf { Shelf }
import ./tweed
import ./workroom { Workroom }

// Nothing on the page saves but by way of `saved.record`.
claim never uses Storage.set except [saved.record]

const config = site.Config { base: "./" }

// An address that names no remnant gets the one that was last worked on, or else the first.
var resumed = saved.ledger.last_worked
live wanted = router.query("remnant") else @resumed
live place = book.remnants.find_where(remnant => remnant.id == @wanted) else 0
live remnant = book.remnants[@place]

type Sheet = shelf | help

var sheet: Sheet? = none

view Page() {
  <Workroom
    key={@remnant.id}
    remnant={@remnant}
    number={@place + 1}
    next={book.remnants.get(@place + 1)}
    on.browse={@sheet = :shelf}
  >
    <title>"{@remnant.title} · Recut the Checked Tweed"</title>
    <tweed.Looms/>
    <header class="masthead">
      // The apology takes the title's place, so that the mat doesn't move when it goes.
      <h1 class.sr-only={saved.owes_apology}>"Recut the Checked Tweed"</h1>
      if saved.owes_apology {
        <p class="apology alert warning" role="alert">"Some saved work couldn’t be read."</p>
      }
      <button class="ghost" on.click={@sheet = :shelf}>
        <Icon name={icons.layout_grid}/><span>"Remnants"</span>
      </button>
      <button class="ghost" on.click={@sheet = :help}>
        <Icon name={icons.circle_question_mark}/><span>"How to play"</span>
      </button>
    </header>
    if @sheet == :shelf { <Shelf current={@remnant.id} on.close={@sheet = none}/> }
    if @sheet == :help { <Help on.close={@sheet = none}/> }
  </Workroom>
}
