// The first screen, which depends on who is looking.
import ../../src/account
import ../../src/limits
import ./layout { Shell }
import ./limit_form { LimitForm }

view Home() at "/" in Shell {
  live me = await Server.account.me()

  <h1>"Hello, {@me.name}"</h1>
  if @me.role is :performer { <OwnLimit/> }
}

view OwnLimit() {
  live loaded = Server.limits.mine()

  if @loaded is some(limit) { <LimitForm limit={limit}/> }
}
