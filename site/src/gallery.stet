// The portraits beside the paper.
import browser
import icons { Icon }
import ./album { Draft }
import ./portrait { Portrait }
import ./prints { print_portrait }
import ./saving { SaveDialog }
import ./studio
import ./words { clock, remark, tally }

pub view Gallery() {
  var is_saving = false
  live seconds = studio.sheet.seconds()
  live can_take = studio.album.can_add(studio.sheet.ticks)

  <section>
    <h2>"The revisions"</h2>
    <div class="mount light">
      <ol id="portraits" tabindex="-1">
        <li>
          <Print
            key={studio.sketch_changes}
            portrait={studio.original}
            label="The original drawing"
          />
          <b>"Original"</b>
          <small>"As submitted"</small>
        </li>
        for draft in studio.album.drafts { <DraftCard draft={draft}/> }
        for sitting in studio.album.sittings_after(@seconds) {
          <li class="coming">"Due at {clock(sitting)}"</li>
        }
      </ol>
      <p class="legend">
        <span class="kept">"kept"</span>
        <span class="cut">"cut"</span>
        <span class="added">"added by ants"</span>
      </p>
      if studio.album.drafts.last() is some(latest) { <p id="remark">{remark(latest.revision)}</p> }
    </div>
    <div class="row">
      <button disabled={not @can_take} on.click={studio.take_portrait()}>
        <Icon name={icons.camera}/>
        "Take portrait"
      </button>
      <button disabled={studio.album.drafts.is_empty()} on.click={@is_saving = true}>
        <Icon name={icons.download}/>
        "Save strip"
      </button>
    </div>
    if studio.album.is_full() {
      <small class="muted">"The strip is full. Remove one to take another."</small>
    }
  </section>
  if @is_saving { <SaveDialog on.close={@is_saving = false}/> }
}

view DraftCard(draft: Draft) {
  live time = clock(draft.portrait.seconds)

  <li>
    <Print portrait={draft.portrait} label="The drawing at {@time}"/>
    <b>{@time}</b>
    <small>{tally(draft.revision)}</small>
    <button
      class="ghost icon small"
      aria-label="Remove the portrait at {@time}"
      on.click={studio.remove_portrait(draft.ticks)}
    >
      <Icon name={icons.x}/>
    </button>
  </li>
}

view Print(portrait: Frozen<Portrait>, label: Str) {
  <canvas role="img" aria-label={label} on.mount={print_portrait(element, portrait)}></canvas>
}
