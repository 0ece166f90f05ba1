// The first screen.
import ./layout { Shell }

view ValleyScreen() at "/" in Shell {
  <main class="flow"><h1>"The valley"</h1></main>
}
