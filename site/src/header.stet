// The title, with a line of advice, and the buttons for a new landscape and for help.
import icons { Icon }
import widgets/dialog
import widgets/menus
import widgets/shortcuts
import ./commands
import ./controls
import ./landscape { Landscape }

pub view Header(advice: Str) {
  <header class="panel title">
    <h1>"Salt Under the Hills"</h1>
    <menus.Menu class="ghost icon small" aria-label="New landscape" data-tip="New landscape">
      view label() { <Icon name={icons.mountain}/> }
      for landscape in Landscape.all {
        <menus.MenuItem on.click={controls.begin(landscape)}>{landscape.label}</menus.MenuItem>
      }
    </menus.Menu>
    <button
      class="ghost icon small"
      aria-label="Help"
      data-tip="Help"
      on.click={controls.toggle_help()}
    >
      <Icon name={icons.circle_question_mark}/>
    </button>
    <p role="status">{advice}</p>
  </header>
  if controls.shows_help { <Help/> }
}

view Help() {
  <dialog.Dialog class="help" aria-label="How it works" on.close={controls.toggle_help()}>
    // With the focus on Close, a short window would open it scrolled to the end.
    <h2 tabindex="-1" autofocus>"How it works"</h2>
    <p>
      "Over millions of years, rock salt flows like stiff putty, from greater pressure toward less. "
      "Sediment is heavier than salt, so a basin sinks, collects more and sinks further, until the "
      "salt beneath it runs out. The salt that it drives away rises in domes."
    </p>
    <p>
      "The rivers stop while the ground averages 1,660 m or more, whatever raised it. The section is "
      "then full, and a hole stays open unless digging it has made room."
    </p>
    <p>
      "Oil floats up through every rock but clay and salt. It gathers where a dome has arched the "
      "clay, or where its bed ends against clay or salt. Even the thinnest clay seals, so it's always "
      "drawn thick enough to see, as a line that keeps close to its own bed."
    </p>
    <p>
      "A new spring or well replaces any that's within 400 m in the same bed, so traps that lie one "
      "over another can each have their own. Drag a press to carry its spring or well along. Dig "
      "removes every well within 400 m."
    </p>
    <p>
      "A trap is the porous rock that oil would fill under one crest, down to its spill point, where "
      "oil would first get out toward another crest or the open. Traps tints each one, and marks its "
      "spill point and that level. Point inside one to see how much it holds. Two full traps that "
      "spill into each other become one, and those with room for under 5 million barrels aren't shown."
    </p>
    <p>
      "Change asks “what if this bed were another rock?” Choose a rock, then Change, and press on a "
      "bed. All of it becomes that rock, and keeps its shape and its place. On Pause, changing it back "
      "leaves the world as it was. A bed with even a trace of oil in it can't become clay. A red mark "
      "then shows where it has the most, until your next press. Press on it with Well to drill there."
    </p>
    <p>
      "The sea's weight is left out, so only rock presses on the salt. Rock is stiff, and spreads its "
      "load to each side."
    </p>
    <p>"The section is 12.8 km wide, and its heights are exaggerated."</p>
    <p>
      "Without a mouse, press Tab until a ring appears on the section. The arrow keys move it, in "
      "small steps with Shift, and Space or Enter holds the tool down there."
    </p>
    <shortcuts.Sheet commands={commands.all}/>
    <footer><button class="primary" on.click={controls.toggle_help()}>"Close"</button></footer>
  </dialog.Dialog>
}
