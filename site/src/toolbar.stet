import icons { Icon }
import ./bench { Bench, Tool }

pub view Toolbar(edit bench: Bench, is_sewn: Bool, can_guide: Bool) {
  // A button that took the focus would give up the keyboard's drag, before its click had come.
  fn keep_the_focus(event: PointerEvent) {
    if not @bench.is_idle() { event.prevent_default() }
  }

  // In a shift, Turn acts as soon as it's pressed, since a second finger makes no click.
  fn press_turn(event: PointerEvent) {
    if @bench.is_shifting() and event.button == 0 { @bench.turn() }
  }

  fn click_turn(event: PointerEvent) {
    is_by_key = event.click_count == 0
    if is_by_key or not @bench.is_shifting() { @bench.turn() }
  }

  <div class="toolbar" on.mousedown={keep_the_focus(event)}>
    <fieldset class="segmented tools" aria-label="Tool" disabled={is_sewn}>
      <ToolButton bench={edit @bench} tool={:cut} icon={icons.scissors} label="Cut"/>
      <ToolButton bench={edit @bench} tool={:move} icon={icons.hand} label="Move"/>
      <ToolButton bench={edit @bench} tool={:mend} icon={icons.spool} label="Mend"/>
    </fieldset>
    <div class="actions">
      <Action
        icon={icons.rotate_cw}
        label="Turn"
        disabled={is_sewn or not @bench.can_turn()}
        on.pointerdown={press_turn(event)}
        on.click={click_turn(event)}
      />
      <Action
        icon={icons.undo_2}
        label="Undo"
        disabled={not @bench.history.can_undo()}
        on.click={@bench.undo()}
      />
      <Action
        icon={icons.redo_2}
        label="Redo"
        disabled={not @bench.history.can_redo()}
        on.click={@bench.redo()}
      />
      <Action
        icon={icons.refresh_ccw}
        label="Start over"
        disabled={@bench.is_untouched()}
        on.click={@bench.start_over()}
      />
      <Action
        icon={icons.footprints}
        label="From here"
        disabled={not can_guide}
        on.click={@bench.guide_from_here()}
      />
      <Action
        icon={icons.lightbulb}
        label={@bench.hint.next_label}
        disabled={is_sewn}
        on.click={@bench.show_hint(@bench.hint.next())}
      />
    </div>
  </div>
}

view ToolButton(edit bench: Bench, tool: Tool, icon: icons.Drawing, label: Str) {
  <button aria-pressed={@bench.tool == tool} on.click={@bench.choose_tool(tool)}>
    <Icon name={icon}/><span>{label}</span>
  </button>
}

view Action(icon: icons.Drawing, label: Str, ...button) {
  <button class="ghost" ...><Icon name={icon}/><span>{label}</span></button>
}
