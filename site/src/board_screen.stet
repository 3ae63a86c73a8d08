// The first screen.
import ./layout { Shell }

view BoardScreen() at "/" in Shell {
  <h1>"Has anyone heard this tune?"</h1>
}
