import router
import ./layout { Shell }

view HomeScreen() at "/" in Shell {
  task go_on { router.replace("/requests") }
}
