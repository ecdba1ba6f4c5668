// A puzzle in which the explorer's weight tips a temple floor, and slides its stones into place.
import ./stage { Stage }

view Page() {
  <main class="temple dark">
    <div class="stage"><Stage/></div>
  </main>
}
