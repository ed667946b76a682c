// "From here", as it's seen on the page.
import test_tabs { BrowserTab, css, open_tab, wait }
import ./grid { Area, Cell, Turn }
import ./helpers {
  advice, caption, figures, go_to, hold, lay_the_strip_and_patch, path, path_parts, path_starts,
  patterned, price_tag, span, start_of, swipe, tool,
}
import ./point { Point }

with test_tabs

// The top left corner of the dotted piece, as it's shown.
fn dotted_corner(tab: BrowserTab, side: Int) -> Cell {
  wait(300ms)
  (frame, ring) = (tab.bounding_box(css(".frame")), tab.bounding_box(css(".picked .dots")))
  scale = F64(side) / frame.width
  Point { x: (ring.x - frame.x) * scale, y: (ring.y - frame.y) * scale }.square()
}

// Goes by what's drawn and written, with the tools that it's handed. The piece has to lie upright.
fn follow(tab: BrowserTab, side: Int) {
  cells = path_starts(tab, ".picked .dots")
  shift = dotted_corner(tab, side).minus(Area.around(cells).first)
  for line in path_parts(tab, ".picked .dashes") {
    expect tool(tab) == ["Cut"]
    from = Point.at(start_of(line).plus(shift))
    swipe(tab, [
      (from.x, from.y),
      if line.has('h') { (from.x + 1.0, from.y) } else { (from.x, from.y + 1.0) },
    ])
  }

  expect tool(tab) == ["Move"]
  turn = turn_asked(caption(tab).cut('.').1 else "")
  place = Area.around(path_starts(tab, ".place .line")).first
  pressed = cells[0].plus(shift)
  from = Point.middle_of(pressed)
  hold(tab, from.x, from.y)
  for _ in 0..Int(turn) { tab.press("r") }
  to = Point.middle_of(pressed.plus(place.minus(dotted_corner(tab, side))))
  go_to(tab, to.x, to.y)
  expect caption(tab).ends_with(".") and not caption(tab).contains("turn")
  tab.pointer_up()
  expect tab.count(css(".chalk")) == 0 and caption(tab) == ""
}

table turn_asked(words: Str) -> Turn {
  " Give the piece a quarter turn."      => :quarter
  " Give the piece a half turn."         => :half
  " Give the piece three quarter turns." => :three_quarters
  else                                   => :upright
}

fn with_the_remnant_laid(id: Str, from: F64) -> BrowserTab {
  tab = open_tab("/?remnant={id}")
  tab.click("Move")
  expect tab.is_disabled("From here")
  swipe(tab, [(from, 0.5), (0.5, 0.5)])
  tab
}

test "the Darn's patch, its cut and its hole are chalked, in place of the hint" {
  tab = with_the_remnant_laid("darn", -8.5)
  expect tab.count(css(".piece .chalk")) == 1
  tab.click("From here")
  expect caption(tab) == "From here it can be made in 2 pieces, for £75." and tool(tab) == ["Cut"]
  expect tab.count(css(".piece .chalk")) == 0 and tab.is_visible("Hint")
  expect path(tab, ".picked .dashes") == "M5 2v1M5 3v1"
  expect Area.around(path_starts(tab, ".picked .dots"))
    == Area { first: Cell { x: 5, y: 2 }, last: Cell { x: 6, y: 3 } }
  expect Set.of(path_parts(tab, ".place .line"))
    == Set.of(["1 2h1", "2 2h1", "1 4h1", "2 4h1", "1 2v1", "1 3v1", "3 2v1", "3 3v1"])
  expect figures(tab) == ["1", "2", "£75"]
  follow(tab, 5)
  expect price_tag(tab) == ["£75"] and tab.is_disabled("From here")
  tab.click("Unpick")
  expect tab.is_disabled("From here")
}

test "the Peat Stack is finished from one square left of its dead end" {
  set_time_limit(120s)
  tab = with_the_remnant_laid("peat", -8.5)
  tab.press("f")
  expect tab.is_disabled("From here") and caption(tab) == ""
  swipe(tab, [(1.5, 1.5), (0.5, 1.5)])
  for _ in 0..3 {
    tab.click("From here")
    expect caption(tab).starts_with("From here it can be made in 4 pieces, for £89.")
    follow(tab, 6)
  }

  expect price_tag(tab) == ["£89"]
}

test "About Face asks for what's left of a half turn, until the patch is the right way round" {
  tab = with_the_remnant_laid("about", -8.5)
  tab.click("From here")
  promised = "From here it can be made in 2 pieces, for £75."
  expect caption(tab) == "{promised} Give the piece a half turn."
  expect path(tab, ".picked .dashes") == "M5 0v1M5 1v1"
  swipe(tab, [(5.0, 0.0), (5.0, 2.0)])
  swipe(tab, [(5.5, 0.5), (2.5, 1.5)])
  expect advice(tab) == "The weave matches, but the checks break across a seam."
  expect caption(tab) == "{promised} Give the piece a half turn." and tab.is_disabled("From here")
  expect path_starts(tab, ".picked .dots").size == 4 and path_starts(tab, ".place .line").size == 8
  swipe(tab, [(2.5, 1.5)])
  expect caption(tab) == "{promised} Give the piece a quarter turn."
  tab.click("Turn")
  expect caption(tab) == promised
  swipe(tab, [(2.5, 1.5), (3.5, 2.5)])
  expect price_tag(tab) == ["£75"] and tab.count(css(".chalk")) == 0
}

test "False Friend's two patches are chalked one at a time" {
  tab = with_the_remnant_laid("friend", -9.5)
  for _ in 0..2 {
    tab.click("From here")
    expect caption(tab) == "From here it can be made in 3 pieces, for £83."
    expect path_starts(tab, ".picked .dots").size == 2
    follow(tab, 6)
  }

  expect price_tag(tab) == ["£83"]
}

test "a piece that's already free needs no cut, once what's laid agrees" {
  tab = open_tab("/")
  lay_the_strip_and_patch(tab)
  expect tab.is_disabled("From here")
  swipe(tab, [(2.5, 2.5), (1.5, 2.5)])
  tab.click("Cut")
  tab.click("From here")
  expect caption(tab) == "From here it can be made in 3 pieces, for £57."
  expect path(tab, ".picked .dashes") == "" and tool(tab) == ["Move"]
  follow(tab, 5)
  expect price_tag(tab) == ["£57"]
}

test "From here is off while cloth overlaps, even outside the square" {
  tab = open_tab("/")
  lay_the_strip_and_patch(tab)
  swipe(tab, [(2.5, 2.5), (-6.5, 1.5)])
  expect patterned(tab) == 20 and tab.is_disabled("From here")
  swipe(tab, [(-6.5, 1.5), (-3.5, 1.5)])
  expect tab.is_enabled("From here")
}

test "the Long Stair is finished by the book, even sideways" {
  set_time_limit(120s)
  tab = open_tab("/?remnant=stair")
  swipe(tab, [(-12.0, 1.0), (-10.0, 1.0)])
  swipe(tab, [(-11.5, 0.5), (0.5, 0.5)])
  tab.click("From here")
  promised = "From here it can be made in 3 pieces, for £148."
  expect caption(tab) == promised
  expect tab.attribute(css(".needed path"), "transform") == "translate(0 0) rotate(0 0.5 0.5)"
  tab.click("Move")
  swipe(tab, [(0.5, 0.5)])
  expect tab.count(css(".chalk")) == 0 and caption(tab) == ""
  swipe(tab, [(0.5, 0.5), (7.5, 0.5)])
  expect tab.attribute(css(".needed path"), "transform") == "translate(7 0) rotate(90 0.5 0.5)"
  for _ in 0..2 {
    tab.click("From here")
    expect caption(tab) == "{promised} Give the piece a quarter turn."
    follow(tab, 8)
  }

  expect price_tag(tab) == ["£148"]
}

test "a stray cut, Undo, a reload and Hint each rub out the chalk and the promise" {
  tab = with_the_remnant_laid("friend", -9.5)
  tab.press("f")
  expect tab.count(css(".picked, .place")) == 2 and caption(tab).starts_with("From here")
  step = each("a cut", "a reload", "Undo", "Hint")
  match step {
    "a cut" => swipe(tab, [(0.0, 5.0), (1.0, 5.0)])
    "a reload" => tab.reload()
    else => tab.click(step)
  }

  expect tab.count(css(".picked, .place")) == 0
  expect caption(tab) == if step == "Hint" { "The chalk shows half of the cutting." } else { "" }
  expect span(tab, 0, side: 6) == [if step == "Undo" { -10 } else { 0 }, 0, 8, 6]
}
