// The buttons under the mat. commands.stet says what each one does, and when it's on.
import icons { Icon }
import ./bench { Bench, Tool }
import ./commands { Command }

pub view Toolbar(edit bench: Bench, is_sewn: Bool, can_guide: Bool) {
  fn is_off(command: Command) -> Bool { not commands.is_on(@bench, command, is_sewn, can_guide) }
  fn run(command: Command) { commands.run(edit @bench, command, is_sewn) }

  // A button that took the focus would give up the keyboard's drag, before its click had come.
  fn keep_the_focus(event: PointerEvent) {
    if not @bench.is_idle() { event.prevent_default() }
  }

  <div class="toolbar" on.mousedown={keep_the_focus(event)}>
    <fieldset
      class="segmented tools"
      aria-label="Tool"
      disabled={Tool.all.all(tool => is_off(:choose(tool)))}
    >
      for tool in Tool.all {
        <button aria-pressed={@bench.tool == tool} on.click={run(:choose(tool))}>
          (icon, label) = face(tool)
          <Icon name={icon}/><span>{label}</span>
        </button>
      }
    </fieldset>
    <div class="actions">
      <TurnButton is_shifting={@bench.is_shifting()} disabled={is_off(:turn)} on.turn={run(:turn)}/>
      <Action icon={icons.undo_2} label="Undo" disabled={is_off(:undo)} on.click={run(:undo)}/>
      <Action icon={icons.redo_2} label="Redo" disabled={is_off(:redo)} on.click={run(:redo)}/>
      <Action
        icon={icons.refresh_ccw}
        label="Start over"
        disabled={is_off(:start_over)}
        on.click={run(:start_over)}
      />
      <Action
        icon={icons.footprints}
        label="From here"
        disabled={is_off(:from_here)}
        on.click={run(:from_here)}
      />
      <Action
        icon={icons.lightbulb}
        label={@bench.hint.next_label}
        disabled={is_off(:hint)}
        on.click={run(:hint)}
      />
    </div>
  </div>
}

table face(tool: Tool) -> (icons.Drawing, Str) {
  :cut  => (icons.scissors, "Cut")
  :move => (icons.hand, "Move")
  :mend => (icons.spool, "Mend")
}

// A second finger makes no click, so in a shift this acts as soon as it's pressed, and ignores any
// click that follows. But Enter and Space make a click with no press before it, so theirs has to
// count. Only a key's click has a count of 0.
view TurnButton(is_shifting: Bool, disabled: Bool, on.turn) {
  <Action
    icon={icons.rotate_cw}
    label="Turn"
    disabled={disabled}
    on.pointerdown={if is_shifting and event.button == 0 { on.turn() }}
    on.click={if not is_shifting or event.click_count == 0 { on.turn() }}
  />
}

view Action(icon: icons.Drawing, label: Str, ...button) {
  <button class="ghost" ...><Icon name={icon}/><span>{label}</span></button>
}
