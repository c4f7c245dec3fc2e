// Operators start at the queue, and researchers at their own requests.
import router
import ../../src/account
import ./layout { Shell }

view HomeScreen() at "/" in Shell {
  live me = await Server.account.me()

  task go_on {
    if @me.role is :researcher { router.replace("/requests") } else { router.replace("/queue") }
  }
}
