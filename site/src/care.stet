// The buttons for oiling and polishing, which are both in the yard and on the shop floor.
import icons { Icon }
import ./game
import ./rules/chair { Chair, max_shine }
import ./rules/frame { Joint }
import ./words/phrases { joint_name }

pub view PolishButton(chair: Chair) {
  <button
    disabled={chair.shine == max_shine or game.shop.wax == 0}
    on.click={game.polish(chair.id)}
  >
    <Icon name={icons.sparkles}/>
    if chair.shine == max_shine {
      "Gleaming"
    } else if game.shop.wax == 0 {
      "No wax left"
    } else {
      "Polish"
    }
  </button>
}

pub view OilButton(chair: Chair, joint: Joint) {
  live name = joint_name(chair.frame, joint)
  live is_oiled = chair.oiled.has(joint)

  <button
    class="small oil"
    aria-label={if @is_oiled { "The {@name} is oiled" } else { "Oil the {@name}" }}
    disabled={@is_oiled or game.shop.oil == 0}
    on.click={game.oil(chair.id, joint)}
  >
    <Icon name={if @is_oiled { icons.check } else { icons.droplet }}/>
    if @is_oiled { "Oiled" } else if game.shop.oil == 0 { "No oil" } else { "Oil" }
  </button>
}
