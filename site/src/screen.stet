// Whether the page has a phone's layout.

// This is where styles/narrow.css changes to it.
const phone = "(max-width: 760px)"

pub var is_narrow = Window.matches_media(phone)

task follow_width {
  loop {
    await Window.wait_for(["resize"])
    @is_narrow = Window.matches_media(phone)
  }
}

// A large phone that's held sideways has a tablet's layout, but far less of it in view.
pub fn is_short() -> Bool { Window.matches_media("(max-height: 500px)") }
