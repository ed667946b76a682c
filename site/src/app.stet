import router
import site
import ./book
import ./tweed
import ./workroom { Workroom }

const config = site.Config { base: "./" }

// An address that names no remnant gets the first.
live place = book.remnants.find_where(remnant => remnant.id == router.query("remnant")) else 0
live remnant = book.remnants[@place]

view Page() {
  <div class="page">
    <tweed.Looms/>
    <header class="masthead"><h1>"Recut the Checked Tweed"</h1></header>
    <Workroom
      key={@remnant.id}
      remnant={@remnant}
      number={@place + 1}
      next={book.remnants.get(@place + 1)}
    />
  </div>
}
