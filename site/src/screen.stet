// What kind of screen the page is on.

// This is where styles/narrow.css changes to a phone's layout.
const narrow = "(max-width: 760px)"

// A large phone that's held sideways has a tablet's layout, but far less of it in view. No style
// sheet depends on this.
const short = "(max-height: 500px)"

pub var is_narrow = Window.matches_media(narrow)
pub var is_short = Window.matches_media(short)

task follow_size {
  loop {
    await Window.wait_for(["resize"])
    @is_narrow = Window.matches_media(narrow)
    @is_short = Window.matches_media(short)
  }
}
