// The tools and buttons under the chart.
import icons { Icon }
import ./game
import ./tools { Tool }

pub view Toolbar() {
  <div class="toolbar">
    <div class="segmented" role="group" aria-label="Tool">
      <ToolButton tool={:place}><Icon name={icons.disc_3}/>"Place"</ToolButton>
      <ToolButton tool={:pencil}><Icon name={icons.pencil}/>"Pencil"</ToolButton>
      <ToolButton tool={:strike}><Icon name={icons.slash}/>"Strike"</ToolButton>
      <ToolButton tool={:erase}><Icon name={icons.eraser}/>"Erase"</ToolButton>
    </div>
    <IconButton label="Undo" disabled={not game.history.can_undo()} on.click={game.undo_move()}>
      <Icon name={icons.undo_2}/>
    </IconButton>
    <IconButton label="Redo" disabled={not game.history.can_redo()} on.click={game.redo_move()}>
      <Icon name={icons.redo_2}/>
    </IconButton>
    <IconButton label="Start over" disabled={game.board.is_empty()} on.click={game.start_over()}>
      <Icon name={icons.trash_2}/>
    </IconButton>
    <button class="hint" disabled={game.is_solved} on.click={game.ask_for_hint()}>
      <Icon name={icons.lightbulb}/>
      "Hint"
    </button>
  </div>
}

view ToolButton(tool: Tool, children: view()) {
  <button aria-pressed={game.tool == tool} on.click={game.choose(tool)}>children()</button>
}

view IconButton(label: Str, children: view(), ...button) {
  <button class="ghost icon" aria-label={label} data-tip={label} ...>children()</button>
}
