// The first screen.
import ./layout { Shell }

view HomeScreen() at "/" in Shell {
  <title>"Your plans"</title>
  <h1>"Your plans"</h1>
}
