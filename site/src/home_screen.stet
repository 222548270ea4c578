// Sends each person to their own first screen.
import router
import ../../src/account
import ./layout { Shell }

view Home() at "/" in Shell {
  live me = await Server.account.me()

  task go_on {
    if @me.role is :performer { router.replace("/schedule") } else { router.replace("/board") }
  }
}
