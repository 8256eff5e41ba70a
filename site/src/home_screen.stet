// The first screen.
import ./frame { Shell }
import ./words { say }

view HomeScreen() at "/" in Shell { <h1>{say(:app_name)}</h1> }
