// The page's title, and the four figures that stay in sight on every screen.
import icons { Icon }
import uploads
import ../downloads
import ../replacing
import ../store { money }
import ../wording

pub view Masthead() {
  <header class="masthead">
    <div class="top">
      <hgroup>
        <h1>"Cost of Bringing Them Home"</h1>
        <p>"Crates, couriers and insurance for artworks returning to Benin City"</p>
      </hgroup>
      <Tools/>
    </div>
    <Figures/>
  </header>
}

view Tools() {
  <div class="tools">
    <button class="ghost" on.click={replacing.start_afresh()}>
      <Icon name={icons.file}/>"New"
    </button>
    <uploads.FileButton
      class="ghost"
      accept=".json"
      multiple={false}
      on.files={for file in value { replacing.open_file(file) }}
    >
      <Icon name={icons.folder_open}/>"Open"
    </uploads.FileButton>
    <button class="ghost" on.click={downloads.whole_project()}>
      <Icon name={icons.save}/>"Save to file"
    </button>
    <button
      class="ghost icon"
      aria-label="Undo"
      data-tip="Undo"
      disabled={not store.can_undo}
      on.click={store.undo_change()}
    >
      <Icon name={icons.undo_2}/>
    </button>
    <button
      class="ghost icon"
      aria-label="Redo"
      data-tip="Redo"
      disabled={not store.can_redo}
      on.click={store.redo_change()}
    >
      <Icon name={icons.redo_2}/>
    </button>
  </div>
}

view Figures() {
  live split = store.costed.split()
  live shipments = store.planned.shipments
  live unresolved = store.planned.unresolved.size

  <dl class="figures">
    <div>
      <dt>"Coming home"</dt>
      <dd>{wording.objects(@shipments.sum(shipment => shipment.object_count()))}</dd>
      <dd class.attention={@unresolved > 0}>
        if @unresolved > 0 { "{@unresolved} more unresolved" } else { "none unresolved" }
      </dd>
    </div>
    <div>
      <dt>"Travelling in"</dt>
      <dd>{wording.shipments(@shipments.size)}</dd>
      <dd>{wording.crates(@shipments.sum(shipment => shipment.crates.size))}</dd>
    </div>
    <div>
      <dt>"Total cost"</dt>
      <dd>{money(@split.total)}</dd>
      <dd>"lenders bear {money(@split.lender)}"</dd>
    </div>
    <div class="home">
      <dt>"Benin City bears"</dt>
      <dd>{money(@split.home)}</dd>
      if store.terms.naira_rate() is some(rate) { <dd>{wording.naira(@split.home, rate)}</dd> }
    </div>
  </dl>
}
