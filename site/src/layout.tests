// Whatever the window's size, the price tag and the toolbar have to be whole. These tests ask for
// less motion, so that they needn't wait for the tag to arrive.
import test_tabs { BoundingBox, BrowserTab, css, open_tab, wait }
import ./book { Remnant }
import ./helpers {
  advice, caption, frame_the_body, open_save, save_of, span, swipe, with_top_row_cut_off,
}

with test_tabs

const small_windows: List<(Int, Int)> = [(500, 480), (667, 375), (320, 568)]

fn is_inside(inner: BoundingBox, outer: BoundingBox) -> Bool {
  inner.x >= outer.x
    and inner.y >= outer.y
    and inner.x + inner.width <= outer.x + outer.width
    and inner.y + inner.height <= outer.y + outer.height
}

fn grown(box: BoundingBox, margin: F64) -> BoundingBox {
  BoundingBox {
    x: box.x - margin,
    y: box.y - margin,
    width: box.width + 2.0 * margin,
    height: box.height + 2.0 * margin,
  }
}

fn are_apart(boxes: [BoundingBox], gap: F64) -> Bool {
  boxes.all(box => boxes.count(other => other.overlaps(grown(box, gap))) == 1)
}

// What's wrong with a finished rug's page in a window of this size.
fn faults(tab: BrowserTab, size: (Int, Int)) -> List<Text> {
  tab.resize(size.0, size.1)
  wait(20ms)
  window = BoundingBox { x: 0.0, y: 0.0, width: F64(size.0), height: F64(size.1) }
  (mat, tag) = (tab.bounding_box(css(".mat")), tab.bounding_box(css(".ticket")))
  parts = tab.bounding_boxes(css(".ticket :is(p, label, button, a)"))
  labels = tab.bounding_boxes(css(".toolbar span"))
  buttons = tab.bounding_boxes(css(".toolbar button"))
  rules: List<(Text, Bool)> = [
    ("the tag is clipped", is_inside(tag, mat) and is_inside(mat, window)),
    (
      "the tag covers the rug",
      not tab.bounding_boxes(css(".finish > g")).any(it => it.overlaps(tag)),
    ),
    ("a part of the tag is cut off", parts.size == 6 and parts.all(part => is_inside(part, tag))),
    (
      "the toolbar reaches the edge",
      is_inside(grown(tab.bounding_box(css(".toolbar")), 4.0), window),
    ),
    ("labels run together", labels.size == 9 and are_apart(labels, 6.0)),
    ("a label spills", labels.all(label => buttons.any(button => is_inside(label, button)))),
  ]

  rules.filter(rule => not rule.1).map(rule => "{size.0} by {size.1}: {rule.0}")
}

test "the first rug's tag and the last's are whole in a small window, and can be pressed" {
  set_time_limit(120s)
  remnant = book.remnants[each(0, 19)]
  save = save_of(remnant, remnant.puzzle().solution)
  tab = open_save(save, has_touch: true, has_less_motion: true)
  expect faults(tab, each(small_windows)) == []
  for button in ["Show the seams", "Unpick", "Sew it up", "Cut it again", "Undo"] {
    tab.click(button)
  }

  tab.click(css(".ticket footer > :last-child"))
  expect tab.address().ends_with("drawer") or tab.is_visible("The remnant shelf")
}

// The page at its fullest: the verdict names a better price, there's an apology for a damaged
// entry, and the hint's button has its longest label.
fn open_crowded(remnant: Remnant) -> BrowserTab {
  save = save_of(remnant, with_top_row_cut_off(remnant.puzzle()))
  tab = open_save(save.replace(`"rugs":{`, `"rugs":{"silk":7,`), has_less_motion: true)
  for button in ["Unpick", "Hint", "Sew it up"] { tab.click(button) }
  expect tab.count(css(".apology")) == 1 and tab.has_text(css(".verdict"), "would fetch")
  tab
}

test "every remnant's tag and toolbar are whole in the small windows" {
  set_time_limit(120s)
  tab = open_crowded(book.remnants[each(0..book.remnants.size)])
  expect small_windows.flat_map(size => faults(tab, size)) == []
}

// Of all the rugs, the Laird's comes nearest to the tag. The Darn has the longest note.
test "the tag and the toolbar are whole in larger windows too" {
  set_time_limit(120s)
  tab = open_crowded(book.remnants[each(0, 19)])
  width = each(320, 383, 384, 447, 448, 500, 544, 600, 667, 735, 736, 800, 864, 928, 1280)
  heights: List<Int> = [375, 480, 511, 512, 568, 575, 576, 667, 800]
  sizes = heights
    .map(height => (width, height))
    .filter(size => small_windows.any(least => size.0 >= least.0 and size.1 >= least.1))

  expect sizes.flat_map(size => faults(tab, size)) == []
}

test "the mat keeps its place when the apology goes" {
  tab = open_crowded(book.remnants[0])
  (width, height) = each(small_windows + [(1280, 800)])
  tab.resize(width, height)
  mat = tab.bounding_box(css(".mat"))
  tab.click("Start over")
  expect tab.count(css(".apology")) == 0 and tab.bounding_box(css(".mat")) == mat
}

// Cloth can be put anywhere on the table, and is never drawn outside it.
fn caption_faults(tab: BrowserTab, size: (Int, Int)) -> List<Text> {
  tab.resize(size.0, size.1)
  wait(20ms)
  window = BoundingBox { x: 0.0, y: 0.0, width: F64(size.0), height: F64(size.1) }
  (mat, words) = (tab.bounding_box(css(".mat")), tab.bounding_box(css(".caption")))
  rules: List<(Text, Bool)> = [
    ("the caption is clipped", is_inside(words, mat) and is_inside(mat, window)),
    ("the caption runs over", not tab.overflows_horizontally(css(".caption"))),
    ("the caption could cover cloth", not words.overlaps(tab.bounding_box(css("#table")))),
  ]

  rules.filter(rule => not rule.1).map(rule => "{size.0} by {size.1}: {rule.0}")
}

// The small windows, and those on each side of where the caption's styles change.
const caption_windows: List<(Int, Int)> =
  small_windows + [(639, 480), (640, 480), (735, 375), (736, 375), (1280, 800)]

test "no hint's caption covers cloth, or moves it" {
  set_time_limit(120s)
  tab = open_tab("/?remnant=laird")
  frame = tab.bounding_box(css(".frame"))
  tab.press("h")
  expect tab.bounding_box(css(".frame")) == frame
  for _ in 0..2 { tab.press("h") }
  expect tab.is_visible("The chalk shows the cutting, and the seams of the rug.")
  expect caption_windows.flat_map(size => caption_faults(tab, size)) == []
}

// The scrap is laid upright, and then sideways, so that the promise asks for the longest turn too.
test "the promise is whole and covers no cloth, and the toolbar's labels don't touch" {
  set_time_limit(120s)
  tab = open_tab("/?remnant=laird")
  swipe(tab, [(-3.0, 1.0), (-3.0, 3.0)])
  swipe(tab, [(-2.5, 1.5), (4.5, 1.5)])
  is_sideways = each(false, true)
  if is_sideways {
    for _ in 0..3 { swipe(tab, [(4.5, 1.5)]) }
    swipe(tab, [(4.5, 1.5), (1.5, 3.5)])
  }

  tab.press("f")
  turning = if is_sideways { " Give the piece three quarter turns." } else { "" }
  expect caption(tab) == "From here it can be made in 4 pieces, for £159.{turning}"
  for size in caption_windows {
    expect caption_faults(tab, size) == []
    expect are_apart(tab.bounding_boxes(css(".toolbar span")), 6.0)
  }
}

// The Darn is laid sideways, where no slide can help.
test "the advice about a dead end is whole, and the mat keeps its size" {
  set_time_limit(120s)
  remnant = each("peat", "darn")
  tab = open_tab("/?remnant={remnant}")
  tab.click("Move")
  if remnant == "darn" {
    swipe(tab, [(-5.5, 2.5)])
    swipe(tab, [(-5.5, 2.5), (2.5, 2.5)])
    expect span(tab, 0) == [0, -1, 5, 7]
  } else {
    frame_the_body(tab)
  }

  (width, height) = each(small_windows + [(640, 375)])
  tab.resize(width, height)
  mat = tab.bounding_box(css(".mat"))
  expect advice(tab).contains("dead end") and advice(tab).contains("drag a bare square")
  expect advice(tab).contains("may need turning")
  window = BoundingBox { x: 0.0, y: 0.0, width: F64(width), height: F64(height) }
  words = tab.bounding_box(css(".advice"))
  expect is_inside(words, window) and not tab.overflows_horizontally(css(".advice"))
  expect are_apart([mat, words, tab.bounding_box(css(".toolbar"))], 0.0)
  tab.click("Undo")
  expect not advice(tab).contains("dead end") and tab.bounding_box(css(".mat")) == mat
}
