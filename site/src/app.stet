// A puzzle in which the explorer's weight tips a temple floor, and slides its stones into place.
import ./commands
import ./stage { Stage }

view Page() {
  <main class="temple dark" on.keydown={commands.press(event)}>
    <div class="stage"><Stage/></div>
  </main>
}
