// The box of parts above the sheet, and the line of advice below it.
import icons { Icon }
import ../rules/part { Kind }
import ../state/pen
import ../state/workshop
import ./bike_art { PartIcon }

pub view Toolbar() {
  <div class="bar">
    <div class="tools" role="group" aria-label="Tools">
      for kind in Kind.all {
        if workshop.drawing.challenge.allowance(kind) > 0 { <PartButton kind={kind}/> }
      }
      <button class="tool" aria-pressed={pen.tool == :eraser} on.click={pen.pick(:eraser)}>
        <span class="eraser"><Icon name={icons.eraser}/></span>"Eraser"
      </button>
    </div>
    <div class="history" role="group" aria-label="History">
      <button
        class="ghost icon"
        aria-label="Undo"
        data-tip="Undo"
        disabled={not workshop.can_undo}
        on.click={
          pen.cancel()
          workshop.undo()
        }
      >
        <Icon name={icons.undo_2}/>
      </button>
      <button
        class="ghost icon"
        aria-label="Redo"
        data-tip="Redo"
        disabled={not workshop.can_redo}
        on.click={
          pen.cancel()
          workshop.redo()
        }
      >
        <Icon name={icons.redo_2}/>
      </button>
      <button
        class="ghost"
        disabled={workshop.drawing.parts.is_empty()}
        on.click={
          pen.cancel()
          workshop.clear()
        }
      >
        "Clear"
      </button>
    </div>
  </div>
}

view PartButton(kind: Kind) {
  live used = workshop.drawing.count(kind)

  <button
    class="tool"
    aria-label={kind.label}
    aria-pressed={pen.tool == :draw(kind)}
    on.click={pen.pick(:draw(kind))}
  >
    <PartIcon kind={kind}/>
    {kind.label}
    if @used > 0 { <span class="used">"{@used}"</span> }
  </button>
}

pub view Advice() {
  <p class="caption" class.refusal={pen.refusal is not none} role="status">
    {pen.refusal else advice()}
  </p>
}

fn advice() -> Text {
  if pen.anchor is not none {
    return "Now its other end. A gold ring means that it will join there."
  }

  match pen.tool {
    :draw(:tube) => "Drag to draw a tube, or click its two ends. Wheels attach at their hubs."
    :draw(:chain) => "Drag between the two things that the chain goes round."
    :draw(:hinge) => "Click a tube or a joint to put a hinge in it."
    :draw(kind) if workshop.drawing.has_spare(kind) =>
      "Click a tube or a joint to fit the {kind.name}."
    :draw(kind) => "Click somewhere else to move the {kind.name}."
    :eraser => "Click a part to rub it out."
  }
}
