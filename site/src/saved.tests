import json
import random
import test_tabs { BrowserTab, TabStorageArea, css, open_tab }
import ./helpers {
  cloth_shown, cut_the_corner, figures, finish_the_darn, frame_the_body, go_to, hold, one_darn,
  open_save, press_all, price_tag, span, swipe, swipe_under_the_top_row, takings, tool,
}

with test_tabs

test "the work is still there after a reload, but a piece in the hand goes back" {
  tab = open_tab("/")
  cut_the_corner(tab)
  frame_the_body(tab)
  hold(tab, -3.5, 2.5)
  go_to(tab, -6.5, 0.5)
  tab.reload()
  expect span(tab, 0) == [0, 0, 5, 5] and span(tab, 1) == [-4, 2, 2, 2]
}

test "the page reopens on the remnant that was last worked on" {
  tab = open_tab("/?remnant=drawer")
  swipe(tab, [(-7.0, 0.0), (-7.0, 4.0)])
  tab.visit("/")
  expect tab.has_text(css("h2"), "The Drawer") and figures(tab)[0] == "2"
}

test "two tabs keep their own remnants, and neither loses the other's work" {
  first = open_tab("/")
  second = open_tab("/?remnant=drawer")
  swipe(second, [(-7.0, 0.0), (-7.0, 4.0)])
  expect first.has_text(css("h2"), "A Plain Darn")
  finish_the_darn(first)
  second.reload()
  expect figures(second)[0] == "2"
  second.visit("/?remnant=darn")
  expect second.count(css(".ticket")) == 1
}

test "a ledger that can't be read, or an unknown remnant, starts the book afresh" {
  tab = open_tab("/")
  tab.store(each(TabStorageArea.local, :unsent), "tweed-ledger", "moth-eaten")
  tab.visit("/?remnant=silk")
  expect tab.has_text(css("h2"), "A Plain Darn") and figures(tab) == ["1", "2", "£75"]
  expect tab.is_visible(apology)
}

test "a ledger in the local area is carried over, and left as it was" {
  elsewhere = open_tab("/", browser: "other")
  finish_the_darn(elsewhere)
  text = elsewhere.stored(:unsent, "tweed-ledger")
  tab = open_save(text else panic("nothing was saved"))
  expect tab.count(css(".ticket")) == 1
  tab.click("Start over")
  tab.reload()
  expect figures(tab)[0] == "1" and tab.stored(:local, "tweed-ledger") == text
  tab.click("Remnants")
  expect tab.texts(css(".shelf .tag")) == ["£75"]
}

test "only looking at a remnant saves nothing" {
  tab = open_tab("/?remnant=drawer")
  tab.click("Hint")
  expect tab.stored(:unsent, "tweed-ledger") is none
  swipe(tab, [(-7.0, 0.0), (-7.0, 1.0)])
  expect tab.stored(:unsent, "tweed-ledger") is not none
}

test "a worse rug from another tab doesn't replace a better one, though its work is kept" {
  first = open_tab("/", browser: "other")
  second = open_tab("/")
  cut_the_corner(second)
  frame_the_body(second)
  finish_the_darn(first)

  // The second tab mustn't hear of the better rug, or it would take that up.
  second.store(:unsent, "tweed-ledger", first.stored(:unsent, "tweed-ledger"), is_heard: false)
  second.click("Cut")
  swipe_under_the_top_row(second)
  swipe(second, [(-3.5, 2.5), (1.5, 2.5)])
  second.reload()
  expect figures(second) == ["3", "2", "£57"]
  second.click("Remnants")
  expect second.texts(css(".shelf .tag")) == ["£75"]
}

test "whatever the player does, all that's saved goes where a crash can't take it" {
  set_time_limit(120s)
  tab = open_tab("/")
  finish_the_darn(tab)
  tab.run_random_steps(20)
  expect TabStorageArea.all.filter(area => not tab.stored_keys(area).is_empty()) == [:unsent]
}

test "undoing the only step is saved too" {
  tab = open_tab("/")
  cut_the_corner(tab)
  tab.click("Undo")
  tab.reload()
  expect figures(tab)[0] == "1"
}

test "Undo in a tab that was left open doesn't erase what another has done since" {
  first = open_tab("/")
  cut_the_corner(first)
  second = open_tab("/")
  frame_the_body(second)
  first.press("ctrl+z")
  second.reload()
  expect span(second, 0) == [0, 0, 5, 5]
}

table Act | keys: Str {
  cut     | "c right space down down down down down space up up up up up"
  mend    | "n space down down down down down space up up up up up"
  carry   | "m space right space"
  turn    | "m space r space"
  undo    | "ctrl+z"
  redo    | "ctrl+shift+z"
}

// A tab that showed anything else would save it over the newer work, at its next step.
test "whichever tab is played in, both show the work that's saved" {
  set_time_limit(120s)
  var rng = random.new(each(1, 2, 3))
  tabs = [open_tab("/"), open_tab("/")]
  for _ in 0..12 {
    at = rng.below(2)
    (played, left) = (tabs[at], tabs[1 - at])

    // The other tab may have been left in the middle of a cut or a move.
    if rng.below(2) == 0 { left.press("space") }
    press_all(played, Act.all[rng.below(Act.all.size)].keys)
    left.press("escape")
    expect cloth_shown(left) == cloth_shown(played)
  }

  expect cloth_shown(open_tab("/")) == cloth_shown(tabs[0])
}

test "work on another remnant leaves this tab its history, and the piece in its hand" {
  first = open_tab("/")
  cut_the_corner(first)
  hold(first, -8.5, 0.5)
  go_to(first, 0.5, 0.5)
  swipe(open_tab("/?remnant=drawer"), [(-7.0, 0.0), (-7.0, 4.0)])
  first.pointer_up()
  expect span(first, 0) == [0, 0, 5, 5]
  for _ in 0..2 { first.click("Undo") }
  expect span(first, 0) == [-9, 0, 7, 5]
}

test "work that couldn't be saved stays on the table when another remnant is" {
  first = open_tab("/")
  cut_the_corner(first)
  first.set_storage_full(true)
  frame_the_body(first)
  first.set_storage_full(false)
  swipe(open_tab("/?remnant=drawer"), [(-7.0, 0.0), (-7.0, 4.0)])
  expect span(first, 0) == [0, 0, 5, 5]
}

const apology = "Some saved work couldn’t be read."

// Puts the number 7 where a draft's `lay` should be.
fn spoil(tab: BrowserTab, section: Str, id: Str, is_heard: Bool = true) {
  var save = json.parse(tab.stored(:unsent, "tweed-ledger") else "").tree()
  expect save.put_at([section, id, "lay"], json.from_int(7))
  tab.store(:unsent, "tweed-ledger", save.json(), is_heard: is_heard)
}

fn with_the_darn_made_and_the_drawer_cut() -> BrowserTab {
  tab = open_tab("/")
  finish_the_darn(tab)
  tab.visit("/?remnant=drawer")
  swipe(tab, [(-7.0, 0.0), (-7.0, 4.0)])
  tab
}

test "damage to one remnant's work costs only that, and the rest outlasts the next save" {
  tab = with_the_darn_made_and_the_drawer_cut()
  spoil(tab, "drafts", "drawer")
  tab.reload()
  expect takings(tab) == one_darn
  expect tab.is_visible(apology) and tab.has_text(css("h2"), "The Drawer")
  expect figures(tab)[0] == "1"
  tab.visit("/?remnant=darn")
  expect price_tag(tab) == ["£75"]
  tab.visit("/?remnant=about")
  expect tab.is_visible(apology)
  swipe(tab, [(-4.0, 0.0), (-4.0, 2.0)])
  expect not tab.is_visible(apology)
  tab.reload()
  expect takings(tab) == one_darn and figures(tab)[0] == "2" and not tab.is_visible(apology)
}

test "damage to a remnant's work doesn't cost its rug" {
  tab = open_tab("/")
  finish_the_darn(tab)
  spoil(tab, "drafts", "darn")
  tab.reload()
  expect takings(tab) == one_darn and figures(tab)[0] == "1" and tab.is_visible(apology)
}

test "damage to a remnant's rug doesn't cost its work" {
  tab = open_tab("/")
  finish_the_darn(tab)
  spoil(tab, "rugs", "darn")
  tab.reload()
  expect price_tag(tab) == ["£75"] and tab.is_visible(apology)
  expect takings(tab) == "0 of 20 rugs made · £0 earned of £2,538"
}

test "damage that's only found as a step is saved costs no more, and is told of too" {
  tab = with_the_darn_made_and_the_drawer_cut()
  spoil(tab, "drafts", "darn", is_heard: false)
  tab.click("Undo")
  expect takings(tab) == one_darn and tab.is_visible(apology)
  tab.click("Redo")
  expect not tab.is_visible(apology)
}

test "a first visit and a sound save need no apology" {
  tab = open_tab("/")
  expect not tab.is_visible(apology)
  finish_the_darn(tab)
  tab.reload()
  expect not tab.is_visible(apology)

  // This one was left behind when the ledger moved, and is no longer used.
  tab.store(:local, "tweed-ledger", "moth-eaten")
  tab.reload()
  expect not tab.is_visible(apology)
}

// The page wrote this in January 2027. Never change it to suit the code, since visitors have saves
// like it.
const darn_and_drawer: Str = embed "saves/darn_and_drawer.json"

// A test can only write to the current store once the page has been opened.
fn come_back_to(save: Str, address: Str) -> BrowserTab {
  tab = open_tab("/")
  tab.store(:unsent, "tweed-ledger", save, is_heard: false)
  tab.visit(address)
  tab
}

test "a save is still written just as it was in January 2027" {
  tab = open_tab("/")
  finish_the_darn(tab)
  tab.click("Next remnant")
  swipe(tab, [(-7.0, 0.0), (-7.0, 4.0)])
  expect tab.stored(:unsent, "tweed-ledger") == darn_and_drawer
}

test "a save from January 2027 opens on its last remnant, with its rug on the shelf" {
  tab = come_back_to(darn_and_drawer, "/")
  expect tab.has_text(css("h2"), "The Drawer") and figures(tab)[0] == "2" and tool(tab) == ["Move"]
  expect not tab.is_visible(apology) and takings(tab) == one_darn
}

test "damage to the name of the rugs empties the shelf, until a step saves the rug on the table" {
  tab = come_back_to(darn_and_drawer.replace(`"rugs"`, `"rugz"`), "/?remnant=darn")
  expect tab.is_visible(apology) and price_tag(tab) == ["£75"]
  expect takings(tab) == "0 of 20 rugs made · £0 earned of £2,538"
  tab.click("Unpick")
  tab.click("Cut")
  swipe_under_the_top_row(tab)
  expect not tab.is_visible(apology) and takings(tab) == "1 of 20 rugs made · £57 earned of £2,538"
}
