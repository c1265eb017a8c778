import icons { Icon }
import ./examples { Example }
import ./motion
import ./stage { Stage }
import ./studio { Tool }
import ./words

live summary = words.summary(studio.shown, studio.curtain)

view Page() {
  <main on.keydown.escape={studio.interrupt()}>
    <header>
      <h1>"Drapery " <span>"from two lines"</span></h1>
      <p>"Draw a rail and a wavy hem, and the cloth hangs itself."</p>
    </header>
    <section class="easel" aria-label="Drawing">
      <Toolbar/>
      <Stage description="The picture: {@summary}"/>
      <Caption/>
    </section>
    <aside>
      <Examples/>
    </aside>
  </main>
}

view Toolbar() {
  <div class="toolbar">
    <div class="tools" role="group" aria-label="Tool">
      for i, tool in Tool.all key i {
        <button
          aria-pressed={studio.tool == tool}
          disabled={not studio.can_use(tool)}
          on.click={studio.pick(tool)}
        >
          <span class="step" aria-hidden="true">"{i + 1}"</span>
          {tool.label}
        </button>
      }
    </div>
    <div class="row">
      <button class="ghost" on.click={motion.toggle_pause()}>
        <Icon name={if motion.is_paused { icons.play } else { icons.pause }}/>
        if motion.is_paused { "Play" } else { "Pause" }
      </button>
      <button
        class="ghost"
        disabled={studio.sketch.draft is none}
        on.click={studio.still_the_air()}
      >
        <Icon name={icons.wind}/>
        "Still the air"
      </button>
      <button class="ghost" disabled={studio.sketch.rail is none} on.click={studio.start_over()}>
        <Icon name={icons.eraser}/>
        "Blank page"
      </button>
    </div>
  </div>
}

view Caption() {
  <div class="caption" class.refused={studio.refusal is not none}>
    <p role="status">{studio.refusal?.advice else words.hint(studio.tool, studio.sketch)}</p>
    <p class="summary">{@summary}</p>
  </div>
}

view Examples() {
  <fieldset>
    <legend>"Start from"</legend>
    <div class="examples">
      for example in Example.all {
        <button on.click={studio.open(example.sketch())}>{example.label}</button>
      }
    </div>
  </fieldset>
}
