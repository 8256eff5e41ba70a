// The first screen, which depends on who has signed in.
import ../../src/homes
import ./frame { Shell }
import ./resident/moving_in { MovingIn }
import ./words { address_text }

view HomeScreen() at "/" in Shell {
  live home = await Server.homes.mine()
  live blocks = await Server.homes.blocks()

  if @home is some(own) and own.standing == :confirmed {
    <h1>{address_text(own.address)}</h1>
  } else {
    <MovingIn home={@home} blocks={@blocks}/>
  }
}
