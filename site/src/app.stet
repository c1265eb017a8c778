import widgets/toasts
import widgets/tooltips
import ./artwork
import ./saving
import ./sidebar { Sidebar }
import ./stage { Stage }
import ./studio
import ./toolbar { Toolbar }
import ./words

live hint = words.hint(studio.tool, studio.sketch, studio.curtain)

// The first that applies is shown, so news of the last line comes before any lasting trouble.
live warning: Text? = if studio.has_lost_hem {
  words.lost_hem
} else if studio.refusal is some(refusal) {
  refusal.advice
} else if artwork.is_lost {
  words.lost_panel
} else if saving.is_held_back {
  words.full_storage
} else {
  none
}

live summary = words.summary(studio.sketch_on_show, studio.curtain)

view Page() {
  <main on.keydown={toolbar.press_key(event)}>
    <header>
      <h1>"Drapery " <span>"from two lines"</span></h1>
      <p>"Draw a rail and a wavy hem, and the page hangs the cloth between them."</p>
    </header>
    <section class="easel" aria-label="Drawing">
      <Toolbar/>
      <Stage description="The picture: {@summary}"/>
      <div class="caption" class.refused={@warning is not none}>
        <p role="status">{@warning else @hint}</p>
        <p class="summary">{@summary}</p>
      </div>
    </section>
    <Sidebar/>
    <tooltips.Tooltips/>
    <toasts.ToastList/>
  </main>
}
