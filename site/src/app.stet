import ./bench
import ./book
import ./mat { Mat }
import ./table { Table }
import ./tweed
import ./unbroken

view Page() {
  live remnant = book.remnants[7]
  live puzzle = @remnant.puzzle()
  live mat = Mat.for_puzzle(@puzzle)

  <main>
    <tweed.Looms/>
    <h1>"Recut the Checked Tweed"</h1>
    <Table puzzle={@puzzle} mat={@mat} work={@puzzle.uncut(@mat.home)} cloth={@remnant.cloth}/>
  </main>
}
