// The drawing tools' buttons, and the line that says how to use the one in hand.
import icons { Icon }
import ../editing/tools { Tool }
import ./commands
import ./pen

pub view Toolbar() {
  <div class="tools" role="group" aria-label="Drawing tools">
    for i, tool in commands.toolbox key i {
      <button
        class="plain {tool?.name else "select"}"
        aria-pressed={pen.tool == tool}
        aria-keyshortcuts={commands.key_for(tool)}
        on.click={
          pen.pick_up(tool)
          Window.focus("plan")
        }
      >
        <Icon name={icon_for(tool)}/>
        {commands.tool_name(tool)}
      </button>
    }
  </div>
}

fn icon_for(tool: Tool?) -> icons.Drawing {
  held = tool else return icons.mouse_pointer_2
  match held {
    :walls => icons.pentagon
    :door => icons.door_open
    :pillar => icons.cylinder
    :barrier => icons.fence
    :aisle => icons.footprints
    :men | :women => icons.users
    :chairs => icons.armchair
    :imam => icons.flag_triangle_right
  }
}

pub view Instructions(tool: Tool) {
  <div class="instructions">
    <p role="status">{instruction(tool, pen.placed.size)}</p>
    if pen.can_finish {
      <button class="small primary" on.click={pen.finish()}>"Finish"</button>
    } else if pen.placed.is_empty() and tool is not :walls | :imam {
      <button class="small" on.click={pen.draw_unaided()}>
        if tool.stroke == :outline {
          "Use the whole courtyard"
        } else {
          "Add one and type its place"
        }
      </button>
    }
    <button class="small ghost" on.click={pen.pick_up(none)}>
      if pen.placed.is_empty() { "Done" } else { "Cancel" }
    </button>
  </div>
}

fn instruction(tool: Tool, points_placed: Int) -> Text {
  match (tool.stroke, points_placed) {
    (:point, _) => "Click to place {tool.subject}."
    (:line, 0) => "Drag, or click both ends, to draw {tool.subject}."
    (:line, _) => "Click its other end."
    (:outline, 0) => "Click each corner, or drag a rectangle, to draw {tool.subject}."
    (:outline, 1..=2) => "Click the next corner."
    (:outline, _) => "Click the next corner, or the first one to finish."
  }
}
