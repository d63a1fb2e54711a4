// The first screen, where anyone enters a planned mix and sees its grid.
import ./layout { Shell }

view PlannerScreen() at "/" in Shell {
  <title>"Check a mix"</title>
  <h1>"Check a mix"</h1>
}
