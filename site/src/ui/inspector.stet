// The exact measurements of whatever is selected.
import icons
import ../editing/parts { Part }
import ../geometry/plane { Point }
import ../geometry/shapes { Outline }
import ../planning/courtyard {
  Aisle, Area, Barrier, Courtyard, Door, Group, Item, Pillar, Ticks, extent, millimetres,
}
import ../planning/wording
import ./document { Outcome }
import ./editor
import ./fields { IconButton, LengthField }

pub view Inspector(yard: Courtyard) {
  fn choose(name: Str) {
    editor.select(parts.all(yard).first_where(part => part.name_in(yard) == name))
  }

  <section class="inspector" class.active={editor.selected is not none} aria-label="Measurements">
    <div class="row">
      <select
        id="selected"
        aria-label="Selected"
        value={editor.selected?.name_in(yard) else ""}
        on.change={choose(value)}
      >
        <option value="">"Choose something to measure…"</option>
        for i, part in parts.all(yard) key i {
          <option value={part.name_in(yard)}>{part.name_in(yard)}</option>
        }
      </select>
      if editor.selected is some(part) and parts.without(yard, part) is not none {
        <IconButton
          label="Remove {part.name_in(yard)}"
          icon={icons.trash_2}
          on.click={editor.remove_selected()}
        />
      }
    </div>
    if editor.selected is some(part) {
      <Measurements key={part} yard={yard} part={part}/>
    }
  </section>
}

view Measurements(yard: Courtyard, part: Part) {
  <div class="pairs">
    match part {
      :imam => {
        <Position yard={yard} part={part} index={0}/>
        <small>"Rows start behind the dashed line. The imam may stand outside the walls."</small>
        <button on.click={document.commit(parts.with_imam_in_front(document.saved))}>
          "Move to the front"
        </button>
      }
      :corner(_) => <Position yard={yard} part={part} index={0}/>
      :wall(index) => <WallFields yard={yard} index={index}/>
      :item(index) => <ItemFields yard={yard} index={index}/>
    }
  </div>
}

view WallFields(yard: Courtyard, index: Size) {
  fn add_corner() {
    middle = yard.walls()[index].at(0.5)
    if document.commit(parts.with_new_corner(document.saved, :wall(index), 0, middle)) == :saved {
      editor.select(:corner(index + 1))
      Window.focus("selected")
    }
  }

  <LengthField
    label="Length"
    length={millimetres(yard.walls()[index].length())}
    least={courtyard.min_length}
    most={extent}
    use_it={length => document.commit(parts.with_wall_length(document.saved, index, length))}
  />
  <small>
    "A new length moves the wall's second corner. Drag the dot in its middle to add a corner."
  </small>
  <button on.click={add_corner()}>"Add a corner"</button>
}

fn set_item(index: Size, item: Item) -> ignorable Outcome {
  document.change(it => it.items[index] = item)
}

view ItemFields(yard: Courtyard, index: Size) {
  match yard.items[index] {
    :door(door) => <DoorFields yard={yard} index={index} door={door}/>
    :pillar(pillar) => {
      <Position yard={yard} part={:item(index)} index={0}/>
      <LengthField
        label="Width"
        length={pillar.width}
        least={courtyard.min_thickness}
        most={courtyard.max_thickness}
        use_it={width => set_item(index, :pillar(Pillar { ..pillar, width }))}
      />
      <label class="tick">
        <input
          type="checkbox"
          checked={pillar.is_round}
          on.change={set_item(index, :pillar(Pillar { ..pillar, is_round: checked }))}
        />
        "Round"
      </label>
    }
    :barrier(barrier) => {
      <Ends yard={yard} part={:item(index)}/>
      <LengthField
        label="Width"
        length={barrier.width}
        least={courtyard.min_thickness}
        most={courtyard.max_thickness}
        use_it={width => set_item(index, :barrier(Barrier { ..barrier, width }))}
      />
    }
    :aisle(aisle) => {
      <Ends yard={yard} part={:item(index)}/>
      <LengthField
        label="Width"
        length={aisle.width}
        least={courtyard.min_passage_width}
        most={courtyard.max_passage_width}
        use_it={width => set_item(index, :aisle(Aisle { ..aisle, width }))}
      />
    }
    :area(area) => <AreaFields yard={yard} index={index} area={area}/>
  }
}

view DoorFields(yard: Courtyard, index: Size, door: Door) {
  live doorway = yard.doorway(door)
  live wall = yard.walls()[@doorway.wall]

  fn set(next: Door) -> ignorable Outcome { set_item(index, :door(next)) }

  fn place(start: Int, width: Int) -> Outcome {
    at = parts.door_point(yard, @wall, F64(start + width / 2), width)
    set(Door { ..door, width, at })
  }

  fn move_to(wall_index: Size) {
    other = yard.walls()[wall_index]
    set(Door { ..door, at: parts.door_point(yard, other, other.length() / 2.0, door.width) })
  }

  <label class="both">
    "In"
    <select value={@doorway.wall} on.change={move_to(value)}>
      for other in 0..yard.corners.size {
        <option value={other}>{Part.wall(other).name_in(yard)}</option>
      }
    </select>
  </label>
  <LengthField
    label="From corner {wording.letters(@doorway.wall)}"
    length={@doorway.start}
    least={0}
    most={millimetres(@wall.length()) - @doorway.width}
    use_it={start => place(start, door.width)}
  />
  <LengthField
    label="Width"
    length={door.width}
    least={courtyard.min_passage_width}
    most={courtyard.max_passage_width}
    use_it={width => place(@doorway.start, width)}
  />
  <label class="tick both">
    <input
      type="checkbox"
      checked={door.is_exit}
      on.change={set(Door { ..door, is_exit: checked })}
    />
    "People can leave by this door"
  </label>
  if door.is_exit {
    <TickFields ticks={door.ticks} on.change={set(Door { ..door, ticks: value })}/>
  }
}

view TickFields(ticks: Ticks, on.change: Ticks) {
  <fieldset class="ticks both">
    <legend>"Who leaves by it"</legend>
    for group in Group.all.reversed() {
      <label>
        <input
          type="checkbox"
          checked={ticks.has(group)}
          disabled={ticks.toggled(group) is none}
          on.change={if ticks.toggled(group) is some(next) { on.change(next) }}
        />
        {group.label}
      </label>
    }
  </fieldset>
}

view AreaFields(yard: Courtyard, index: Size, area: Area) {
  fn set(next: Area) { set_item(index, :area(next)) }

  fn add_corner_after(corner: Size) {
    middle = Outline(area.corners).edges[corner].at(0.5)
    document.commit(parts.with_new_corner(document.saved, :item(index), corner, middle))
  }

  <label class="both">
    "For"
    <select value={area.group} on.change={set(Area { ..area, group: value })}>
      for group in Group.all.reversed() { <option value={group.name}>{group.label}</option> }
    </select>
  </label>
  for corner in 0..area.corners.size {
    <div class="corner both">
      <Position yard={yard} part={:item(index)} index={corner} name="Corner {corner + 1}"/>
      <IconButton
        label="Add a corner after {corner + 1}"
        icon={icons.plus}
        on.click={add_corner_after(corner)}
      />
      <IconButton
        label="Remove corner {corner + 1}"
        icon={icons.x}
        disabled={area.corners.size <= 3}
        on.click={set(Area {
          ..area,
          corners: area.corners[..corner] + area.corners[corner + 1..],
        })}
      />
    </div>
  }
}

view Ends(yard: Courtyard, part: Part) {
  <Position yard={yard} part={part} index={0} name="Start"/>
  <Position yard={yard} part={part} index={1} name="End"/>
}

// One of the part's points, measured from the small cross on the plan.
view Position(yard: Courtyard, part: Part, index: Size, name: Str = "") {
  fn move_to(point: Point) -> Outcome {
    document.commit(parts.with_point(document.saved, part, index, point))
  }

  point = part.points_in(yard).get(index) else return
  (across, down) = if name.is_empty() {
    ("Across", "Down")
  } else {
    ("{name} across", "{name} down")
  }

  <LengthField
    label={across}
    length={point.x}
    least={-extent}
    most={extent}
    use_it={x => move_to(Point(x, point.y))}
  />
  <LengthField
    label={down}
    length={point.y}
    least={-extent}
    most={extent}
    use_it={y => move_to(Point(point.x, y))}
  />
}
