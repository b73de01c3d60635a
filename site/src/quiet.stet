// Whoever next sits at a device mustn't find anything about the last guest on its screen.
import ./clock

pub const quiet_minutes = 10

// "scroll" isn't here, since a browser scrolls by itself when a list changes. A person scrolls with
// a wheel, a finger, a key or a press on the scroll bar. A screen reader may send only "click", and
// dictation only "input".
const signs_of_a_person = ["pointerdown", "pointerup", "wheel", "touchmove", "click", "input"]

// It runs out each time that nobody has used the page for that many minutes.
pub view QuietTimer(on.run_out) {
  var quiet_for = 0s
  var counted_until = Clock.now()

  // The time is added up a tick at a time, since the device's clock may be set back.
  fn catch_up() {
    now = Clock.now()
    @quiet_for += max(now - @counted_until, 0s)
    @counted_until = now
    if @quiet_for < 1m * quiet_minutes { return }
    @quiet_for = 0s
    on.run_out()
  }

  fn start_again() {
    catch_up()
    @quiet_for = 0s
  }

  task watch_the_clock {
    restart on clock.now

    catch_up()
  }

  // After the device has slept, the screen may be seen or pressed before the clock's next tick.
  task watch_for_waking {
    loop {
      await Window.wait_for(["visibilitychange", "focus"])
      catch_up()
    }
  }

  task watch_for_use {
    loop {
      await Window.wait_for(signs_of_a_person)
      start_again()
    }
  }

  // Only this wait hears a key that's pressed in a dialog. It hears every scroll too. It
  // mustn't take Escape for itself, or that key would no longer close the dialog.
  task watch_for_keys {
    loop {
      was_a_key = await Window.wait_for_input(takes_escape: false)
      if was_a_key { start_again() }
    }
  }
}
