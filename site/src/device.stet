// Keeps the screen on while she knits. A browser may refuse, and the counter works without it.
import browser
import storage
import ./screens

live setting = storage.slot("keeps-screen-on", false)
pub live keeps_screen_on = @setting.value

var lock: WakeLockSentinel? = none

pub fn keep_screen_on(is_on: Bool) { @setting.set(is_on) }

// A browser drops the lock whenever the page is hidden, so it's asked for again on each return.
task hold_wake_lock {
  restart on @keeps_screen_on, screens.showing

  if replace(edit @lock, none) is some(held) {
    await held.release() catch _ {}
  }

  while @keeps_screen_on and screens.showing == :row {
    if Window.is_visible() {
      @lock = await navigator.wake_lock.request() catch _ { none }
    }

    await Window.wait_for(["visibilitychange"])
  }
}
