// The first screen depends on who is looking.
import router
import ../../src/account
import ../../src/limits
import ./layout { Shell }
import ./limit_form { LimitForm }

view Home() at "/" in Shell {
  live me = await Server.account.me()

  task go_to_board {
    if @me.role is not :performer { router.replace("/board") }
  }

  if @me.role is :performer { <OwnLimit/> }
}

view OwnLimit() {
  live loaded = Server.limits.mine()

  if @loaded is some(limit) { <LimitForm limit={limit}/> }
}
