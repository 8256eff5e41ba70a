// The first screen, which depends on who has signed in.
import router
import ../../share/catalogue { Room }
import ../../src/account
import ../../src/homes
import ./frame { Shell }
import ./resident/moving_in { MovingIn }
import ./resident/my_flat { MyFlat }

view HomeScreen(edit room: Room = :kitchen) at "/" in Shell {
  live me = await Server.account.me()
  live home = await Server.homes.mine()
  live blocks = await Server.homes.blocks()

  if @me.is_staff {
    <GoToOffice is_set_up={not @blocks.is_empty()}/>
  } else if @home is some(own) and own.standing == :confirmed {
    <MyFlat home={own} room={edit @room}/>
  } else {
    <MovingIn home={@home} blocks={@blocks}/>
  }
}

view GoToOffice(is_set_up: Bool) {
  task leave {
    router.replace(if is_set_up { "/counter" } else { "/blocks" })
  }
}
