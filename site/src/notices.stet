// The notices, which keep clear of the piano so that a tap that's meant for a key can't press Undo.
import page
import widgets/toasts

// With this many pixels below the piano, three notices fit there.
const ample_room = 240.0

pub view Notices() {
  var is_at_top = false
  var room = ample_room  // Between the piano and the notices' edge of the window.

  // The place is chosen ahead of time. A tap's click comes just after its key is let go, and would
  // find a notice that had yet to move.
  task keep_clear_of_the_piano {
    // In a wider window, they're beside it.
    run while Window.matches_media("(max-width: 62rem)")
    restart on Window.size()

    await page.watch_rect(".piano", found => {
      piano = found else return
      (above, below) = (piano.y, F64(Window.size().1) - piano.y - piano.height)
      @is_at_top = below < min(above, ample_room)
      @room = if @is_at_top { above } else { below }
    })
  }

  <toasts.ToastList class.at-top={@is_at_top} style.--room="{@room}px"/>
}
