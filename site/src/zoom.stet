// The browser's own zoom. It's for looking closer at a dialog, but the game needs the whole window.
import browser

// A pinch can stop just short of the end, and so small a zoom hides nothing.
const largest_whole_scale = 1.01

pub var is_zoomed_in = false

// Whether a finger has tried the forest since the page was zoomed in.
pub var needs_pinch = false

// This is the viewport tag that counts. It replaces the one in index.html as the page starts.
//
// A phone goes back to the page's initial scale whenever the page gives it a new one. So there's
// none while a dialog is open. A maximum scale wouldn't do, since browsers may ignore it.
pub view Viewport(has_dialog: Bool) {
  scale: Literal = if has_dialog { "" } else { ", initial-scale=1" }

  <meta name="viewport" content="width=device-width{scale}"/>
}

// Some browsers stay zoomed in all the same. This has the advice say so, until the zoom is gone.
pub fn ask_for_pinch() { @needs_pinch = true }

task follow_zoom {
  viewport = window.visual_viewport else return
  loop {
    @is_zoomed_in = viewport.scale > largest_whole_scale
    if not @is_zoomed_in { @needs_pinch = false }
    _ = await viewport.next_resize()
  }
}
