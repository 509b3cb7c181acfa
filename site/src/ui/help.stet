// A short guide, and the keyboard's shortcuts.
import icons
import widgets/dialog
import widgets/shortcuts
import ./commands
import ./fields { IconButton }

pub view HelpButton() {
  var is_open = false

  <IconButton label="Help" icon={icons.circle_question_mark} on.click={@is_open = true}/>
  if @is_open {
    <dialog.Dialog class="help" aria-label="How to plan a courtyard" on.close={@is_open = false}>
      <h2>"How to plan a courtyard"</h2>
      <ol>
        <li>
          "Start a new courtyard, and enter the qibla and the way that the top of your drawing faces."
        </li>
        <li>"Draw the walls, doors and pillars, and put the imam at the front."</li>
        <li>
          "Draw the areas. They may overlap: chairs take the floor first, then women, then men."
        </li>
        <li>
          "Draw aisles from the doors. People leave along their row, so a stretch is only counted if one of its ends opens onto an aisle that leads out."
        </li>
        <li>
          "If you have a limit, enter how many people a metre of exit takes. Select an exit to tick who leaves by it. Chairs are served first, then women, then men, each from the front."
        </li>
        <li>"Print the marking sheet, and take a tape and some string."</li>
      </ol>
      <p class="muted">
        "The plan is kept in this browser. The page doesn't know your fire regulations, so have the number of people and the widths of the ways out checked."
      </p>
      <details>
        <summary>"Keys"</summary>
        <shortcuts.Sheet commands={commands.all()}/>
        <p>
          "On the plan, the arrows nudge what's selected, or else move the view. Enter finishes a shape."
        </p>
      </details>
      <footer><button class="primary" on.click={@is_open = false}>"Close"</button></footer>
    </dialog.Dialog>
  }
}
