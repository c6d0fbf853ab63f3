// A study travels in a link, so there's no need for a server.
import browser
import codec
import json
import router
import widgets/toasts
import ./bench
import ./study/study { Study }

pub action copy_link() {
  skip if running

  here = Window.address().cut('#').0.cut('?').0
  link = "{window.origin}{here}?study={codec.base64_url(json.encode(bench.current.study))}"
  if await Clipboard.write(link) {
    toasts.show("Copied a link to this arch.", kind: :success)
  } else {
    toasts.show("This browser wouldn’t copy the link.", kind: :error)
  }
}

// The study that was there before is kept, and Undo brings it back.
pub fn open_link() {
  code = router.query("study") else return
  is_open = read_study(code) is some(plan) and bench.open(plan)
  if not is_open {
    toasts.show("That link doesn’t hold an arch that can be built.", kind: :error)
  }

  // Otherwise a reload would open the link again, over any later work.
  router.replace("?")
}

fn read_study(code: Str) -> Study? {
  bytes = try codec.from_base64(code)
  json.try_decode<Study>(try bytes.utf8())
}
