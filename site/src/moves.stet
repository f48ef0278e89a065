// Every move of the view or the focus that the page makes, and why.
//
// `scroll_to` puts an element at the top of the window, for something to be read from its start.
// `scroll_into_view` goes only as far as it must, so what's already in sight stays put.

// The elements that are moved to. Each has its name for an id.
pub type Landmark = top | table | parts | report | closer | notebook | clearing

fn bring_to_the_top(landmark: Landmark) { Window.scroll_to(landmark.name) }
fn bring_into_view(landmark: Landmark) { Window.scroll_into_view(landmark.name) }
fn focus(landmark: Landmark) { Window.focus(landmark.name) }

// The focus stays on "Run the day", which is now "Skip to the end".
pub fn to_the_playing_day() { bring_into_view(:table) }

// A day can end by itself, while the player is busy with something else, so this leaves the focus.
pub fn to_a_new_report() { bring_to_the_top(:report) }

// The player has asked to read one of these three, so the keyboard goes on from there too.
pub fn to_an_opened_report() { go_to(:report) }
pub fn to_the_close_up() { go_to(:closer) }
pub fn to_the_notebook() { go_to(:notebook) }

fn go_to(landmark: Landmark) {
  bring_to_the_top(landmark)
  focus(landmark)
}

// In a narrow window the shelf is above the report. This only scrolls back up to it.
pub fn back_to_the_parts() { bring_to_the_top(:parts) }

// On a phone the shelf is far above the notebook, and nothing would seem to have happened. In a
// wide window it's beside it.
pub fn to_the_fitted_parts() {
  bring_into_view(:parts)
  focus(:parts)
}

// A new place's tab and brief are at the top of the page.
pub fn to_the_next_place() { bring_to_the_top(:top) }

pub fn after_clearing() {
  // The button is about to be off, and would lose the focus.
  focus(:notebook)

  // A comparison that ends makes the report above shorter, which could carry the words about
  // clearing out of view.
  bring_into_view(:clearing)
}
