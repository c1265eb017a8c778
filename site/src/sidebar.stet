// The choices beside the picture.
import icons { Icon }
import uploads
import ./artwork
import ./downloads { Downloads }
import ./drape { Viewpoint }
import ./examples { Example }
import ./fabric { Palette, Pattern, full_opacity, least_opacity, opacity_step }
import ./lighting { leftmost_light, rightmost_light }
import ./panel { least_zoom, most_zoom }
import ./saving
import ./sketch { Sketch }
import ./stripes { fewest_stripes, most_stripes }
import ./studio
import ./words

pub view Sidebar() {
  <aside>
    <Examples/>
    <OwnPanel/>
    <Fabric/>
    <Staging/>
    <Downloads/>
  </aside>
}

view Examples() {
  <fieldset>
    <legend>"Start from"</legend>
    <div class="choices starts">
      for example in Example.all {
        <button on.click={studio.open(example.sketch_on(studio.sketch.panel))}>
          {example.label}
        </button>
      }
      <button
        disabled={saving.put_by is none}
        on.click={if saving.put_by is some(drawing) { studio.open(drawing) }}
      >
        "My drawing"
      </button>
    </div>
  </fieldset>
}

view OwnPanel() {
  live zoom = studio.sketch.panel?.place.zoom else least_zoom

  <fieldset>
    <legend>"Your panel"</legend>
    <div class="choices">
      <uploads.FileButton
        accept="image/png,image/jpeg"
        multiple={false}
        on.files={for file in value { artwork.open(file) }}
      >
        <Icon name={icons.image_plus}/>
        "Open panel"
      </uploads.FileButton>
      <button disabled={studio.sketch.panel is none} on.click={studio.remove_panel()}>
        "Remove panel"
      </button>
    </div>
    <Slider
      label="Zoom"
      reading="{@zoom}%"
      disabled={studio.sketch.panel is none}
      min={least_zoom}
      max={most_zoom}
      value={@zoom}
      on.input={studio.slide_zoom(value)}
    />
    <button
      disabled={studio.sketch.panel?.outlines.is_empty() else true}
      on.click={studio.clear_outlines()}
    >
      "Clear outlines"
    </button>
  </fieldset>
}

view Fabric() {
  <fieldset>
    <legend>"Fabric"</legend>
    <div class="choices">
      for pattern in Pattern.all {
        <button
          aria-pressed={studio.sketch.pattern == pattern}
          on.click={studio.change(Sketch { ..studio.sketch, pattern })}
        >
          {pattern.label}
        </button>
      }
    </div>
    <div class="choices">
      for palette in Palette.all { <Swatch palette={palette}/> }
    </div>
    <Slider
      label="Repeats"
      reading="{studio.sketch.stripe_count}, with those inside the folds"
      min={fewest_stripes}
      max={most_stripes}
      value={studio.sketch.stripe_count}
      on.input={studio.slide(Sketch { ..studio.sketch, stripe_count: value })}
    />
    <Slider
      label="Opacity"
      reading="{studio.sketch.opacity}%"
      min={least_opacity}
      max={full_opacity}
      step={opacity_step}
      value={studio.sketch.opacity}
      on.input={studio.slide(Sketch { ..studio.sketch, opacity: value })}
    />
  </fieldset>
}

view Swatch(palette: Palette) {
  <button
    class="swatch {studio.sketch.pattern.name}"
    aria-label={palette.label}
    data-tip={palette.label}
    aria-pressed={studio.sketch.palette == palette}
    style.background-color={palette.ground}
    style.color={palette.print}
    on.click={studio.change(Sketch { ..studio.sketch, palette })}
  ></button>
}

view Staging() {
  <fieldset>
    <legend>"View"</legend>
    <div class="choices">
      for viewpoint in Viewpoint.all {
        <button
          aria-pressed={studio.sketch.viewpoint == viewpoint}
          on.click={studio.change(Sketch { ..studio.sketch, viewpoint })}
        >
          "From {viewpoint.name}"
        </button>
      }
    </div>
    <Slider
      label="Light"
      reading={words.light(studio.sketch.light)}
      min={leftmost_light}
      max={rightmost_light}
      step="5"
      value={studio.sketch.light}
      on.input={studio.slide(Sketch { ..studio.sketch, light: value })}
    />
  </fieldset>
}

// The caller gives its range, its value and `on.input`. One pull is one step for Undo.
view Slider(label: Str, reading: Str, ...input) {
  <label>
    <span>{label} <small>{reading}</small></span>
    <input type="range" aria-label={label} ... on.change={studio.end_slide()}/>
  </label>
}
