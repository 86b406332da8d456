import icons { Icon }
import widgets/tabs
import widgets/toasts
import widgets/tooltips
import ./bench/bench { Bench }
import ./help { Help }
import ./history
import ./keys
import ./lathe/lathe { Lathe }
import ./panel/goals { Goals }
import ./panel/rollers { Rollers }
import ./panel/rosettes { Pips, Rosettes }
import ./rules/lanes { Lane }
import ./saved
import ./sharing
import ./stage { Stage }
import ./transport { Transport }
import ./workshop

view Page() {
  task arrive { sharing.follow_link() }

  <div class="app light" on.keydown={keys.press(event)}>
    <header class="masthead">
      <h1>"The Road That Rolls Uphill"</h1>
      <Lanes/>
      <Tools/>
    </header>
    <main>
      <tabs.Panel id="lanes" class="lane">
        <Stage/>
        <Transport/>
        <div class="benches">
          <Bench dial={:gap}/>
          <Bench dial={:height}/>
        </div>
        <aside class="panel">
          <Goals/>
          <Rosettes/>
          <Rollers/>
        </aside>
        if workshop.layout.roller is :own(shape) and not lathe.is_away {
          <Lathe key={workshop.lane} shape={shape}/>
        }
      </tabs.Panel>
    </main>
    <Help/>
    <toasts.ToastList/>
    <tooltips.Tooltips/>
  </div>
}

view Lanes() {
  <tabs.Tabs
    id="lanes"
    class="lanes"
    aria-label="Lanes"
    items={Lane.all}
    selected={workshop.lane}
    on.select={workshop.open(value)}
  >
    view label(lane) {
      <span data-tip={lane.title}>
        "{lane.number()}" <span class="sr-only">" {lane.title}"</span>
        <Pips lane={lane}/>
      </span>
    }
  </tabs.Tabs>
}

view Tools() {
  live is_muted = saved.notebook.is_muted

  <div class="tools">
    if not saved.notebook.aside(workshop.lane).is_empty() {
      <Tool label="Swap with the rails that are set aside" on.click={workshop.swap()}>
        <Icon name={icons.arrow_left_right}/>
      </Tool>
    }
    <Tool label="Undo" disabled={not history.can_undo} on.click={workshop.undo_change()}>
      <Icon name={icons.undo_2}/>
    </Tool>
    <Tool label="Redo" disabled={not history.can_redo} on.click={workshop.redo_change()}>
      <Icon name={icons.redo_2}/>
    </Tool>
    <Tool
      label="Start this lane over"
      disabled={workshop.layout == workshop.plan.start}
      on.click={workshop.start_over()}
    >
      <Icon name={icons.rotate_ccw}/>
    </Tool>
    <Tool label="Copy a link to these rails" on.click={sharing.copy_link()}>
      <Icon name={icons.link}/>
    </Tool>
    <Tool
      label={if @is_muted { "Turn the sound on" } else { "Turn the sound off" }}
      on.click={saved.keep_muted(not @is_muted)}
    >
      <Icon name={if @is_muted { icons.volume_x } else { icons.volume_2 }}/>
    </Tool>
    <Tool label="How it works" on.click={help.open()}>
      <Icon name={icons.circle_question_mark}/>
    </Tool>
  </div>
}

view Tool(label: Str, children: view(), ...button) {
  <button class="ghost icon" aria-label={label} data-tip={label} ...>children()</button>
}
