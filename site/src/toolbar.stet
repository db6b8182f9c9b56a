// The buttons at the top of the page, which act on the score as a whole.
import icons { Icon }
import widgets/menus
import ./help { Help }
import ./keys { KeyList }
import ./opener
import ./presets { Preset }
import ./sharing { ShareMenu }
import ./studio

pub view Toolbar() {
  <div class="toolbar">
    <menus.Menu>
      view label() { <Icon name={icons.music}/> "Ponds" }
      for preset in Preset.all {
        <menus.MenuItem on.click={opener.open(preset.score())}>{preset.label}</menus.MenuItem>
      }
      if not studio.earlier_ponds.is_empty() { <hr/> }
      for at, pond in studio.earlier_ponds key at {
        <menus.MenuItem on.click={opener.open(pond)}>"Earlier pond {at + 1}"</menus.MenuItem>
      }
    </menus.Menu>
    <button on.click={opener.open_surprise()}>
      <Icon name={icons.dices}/>"Surprise me"
    </button>
    <button
      class="ghost icon"
      aria-label="Undo"
      data-tip="Undo"
      disabled={not studio.can_undo}
      on.click={studio.undo()}
    >
      <Icon name={icons.undo_2}/>
    </button>
    <button
      class="ghost icon"
      aria-label="Redo"
      data-tip="Redo"
      disabled={not studio.can_redo}
      on.click={studio.redo()}
    >
      <Icon name={icons.redo_2}/>
    </button>
    <ShareMenu/>
    <Help><KeyList/></Help>
  </div>
}
