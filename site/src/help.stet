// The explanation of the trick, and of the game.
import widgets/dialog
import widgets/shortcuts
import ./keys
import ./rules/shape { fattest_waist, most_liters, narrowest, thinnest_tip, thinnest_waist, widest }

var is_open = false

pub fn open() { @is_open = true }

pub view Help() {
  if @is_open {
    <dialog.Dialog class="help" aria-label="How it works" on.close={@is_open = false}>
      <h2 tabindex="-1" autofocus>"How can it roll uphill?"</h2>
      <p>
        "It doesn't. As the rails spread, the roller rests on thinner parts of itself, and sinks "
        "between them. If it sinks faster than the rails rise, its center is going downhill."
      </p>
      <h3>"Setting the rails"</h3>
      <ul>
        <li>
          "Drag the yellow handles, or use the arrow keys, with Shift for 10 cm. Gray ones are fixed."
        </li>
        <li>
          <b>"Narrow gaps raise the roller."</b>
          " Keep the center's pink line under the dashed one, with a little to spare for friction."
        </li>
        <li>
          <b>"Wide gaps trade travel for spin."</b>
          " A gap that's wider than the roller drops it in the brook."
        </li>
        <li>
          <b>"Posts score once, and only in order."</b>
          " The roller has to pass on rails that are at least as high as the post's blue ribbon."
        </li>
      </ul>
      <h3>"Adjusting on the way"</h3>
      <ul>
        <li>
          <b>"Change a trestle ahead of the roller,"</b>
          " and the run pauses where it is. " <b>"Carry on"</b>
          " takes it over the new rails, to a new verdict. Undo and Redo work the same way."
        </li>
        <li>
          <b>"Change rails that it has already reached,"</b>
          " and it goes back to the foot. A trestle moves the rails as far as its neighbors, so "
          "slide the time back first if it's close. Changing the roller, starting over, a link, a "
          "swap or another tab's change also ends the run."
        </li>
      </ul>
      <h3>"Turning your own roller"</h3>
      <ul>
        <li>
          "Choose "
          <b>"Your own"</b>
          ", the last roller, to open the lathe. Its handles set the width, "
          "and five radii from the waist to the tip. " <b>"Start from"</b>
          " copies a stock roller, or yours from another lane."
        </li>
        <li>
          <b>"A handle stops at a limit."</b>
          " The width is {narrowest} to {widest} cm, the waist {thinnest_waist} to {fattest_waist}, "
          "and the tip at least {thinnest_tip}. It can't be fatter further out, or take more than "
          "{most_liters.with_commas()} liters of wood."
        </li>
        <li>
          <b>"It only sinks where it tapers."</b>
          " On a flat stretch, spreading and pinching do nothing to its height."
        </li>
        <li>
          <b>"Each lane keeps its own,"</b>
          " even while a stock roller is chosen, until you start that lane over."
        </li>
        <li><b>"Put away"</b> " hides the lathe, until you press Your own or reload."</li>
      </ul>
      <h3>"Keys"</h3>
      <shortcuts.Sheet commands={keys.commands}/>
      <footer>
        <button class="primary" on.click={@is_open = false}>"Back to the lane"</button>
      </footer>
    </dialog.Dialog>
  }
}
