// The device's screen: how wide it is, and whether it stays on while she knits.
import browser
import storage
import ./screens

live setting = storage.slot("keeps-screen-on", false)
pub live keeps_screen_on = @setting.value

var lock: WakeLockSentinel? = none

pub fn keep_screen_on(is_on: Bool) { @setting.set(is_on) }

// A browser drops the lock whenever the page is hidden, so it's asked for again on each return.
// It may also refuse, and the counter works just as well then.
task hold_wake_lock {
  restart on @keeps_screen_on, screens.showing

  if replace(edit @lock, none) is some(held) {
    await held.release() catch _ {}
  }

  while @keeps_screen_on and screens.showing == :row {
    if Window.is_visible() {
      @lock = await navigator.wake_lock.request() catch _ { none }
    }

    await Window.wait_for(["visibilitychange"])
  }
}

// A phone has no room for the facing page, so it's spared working out that drawing at every tap.
const two_pages = "(min-width: 60rem)"

pub var is_wide = Window.matches_media(two_pages)

task follow_width {
  loop {
    await Window.wait_for(["resize"])
    @is_wide = Window.matches_media(two_pages)
  }
}
