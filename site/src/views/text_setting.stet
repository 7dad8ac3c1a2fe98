// A field with no Save button. Its text is saved when it's left, so that it's one step to undo.
import ../state/safeguards { ask_before_leaving }

pub view TextSetting(text: Str, on.set: Text) {
  var typed: Text? = none

  task guard_typing {
    run while @typed is not none

    await ask_before_leaving()
  }

  <input
    value={@typed else text}
    on.input={@typed = copy value}
    on.change={
      on.set(value)
      @typed = none
    }
    on.blur={@typed = none}
  />
  <span>{@typed else text}</span>
}
