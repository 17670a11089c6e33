// A bolt-by-bolt guide to tightening the ring joints of a cable car pylon.
import browser
import icons { Icon }
import site
import widgets/dialog
import widgets/tabs
import widgets/toasts
import ./designer/designer { Designer }
import ./designer/draft { Draft }
import ./guide/guide { Guide }
import ./presses
import ./pylon_menu { PylonMenu, PylonNotice }
import ./replacing
import ./rules/design
import ./rules/job { Job }
import ./rules/pylon { Ring }
import ./saved
import ./sheets/order_sheet { OrderSheet }
import ./sheets/record_sheet { RecordSheet }
import ./tower { Tower }
import ./words

// A ring's record and a damaged save can't be brought back, so no screen erases one without a yes.
// Replacing the whole pylon has a warning of its own, which these don't cover.
claim before saved.remove_ring(_) { dialog.confirm returned true }
claim before saved.discard_damaged_copy() { dialog.confirm returned true }

const config = site.Config { base: "./" }

table Screen | label: Str {
  guide      | "Guide"
  order      | "Order"
  record     | "Record"
}

var screen = Screen.guide

view Page() {
  var chosen = saved.pylon.latest_ring()
  live new_ring = replacing.closing_dialog<Draft>()

  // The chosen ring may have been removed, here or in another tab.
  live open = saved.jobs.first_where(((ring, _)) => ring.id == @chosen) else saved.jobs.first()

  // The rings of a pylon are much alike, so a new one starts as a copy of the one that's open.
  fn add_ring() {
    like = @open.map(((ring, _)) => ring.design) else design.sample()
    @new_ring.open(Draft.of("Ring {saved.pylon.rings.size + 1}", like))
  }

  <div
    class="app"
    on.mount={element.on_click(click => presses.drop_stray_half(click), capture: true)}
  >
    <aside>
      <div class="brand-line">
        <div><small>"Pylon Bolt Guide"</small><b>{saved.pylon.name}</b></div>
        <PylonMenu on.replace={(@chosen, @screen) = (saved.pylon.latest_ring(), :guide)}/>
      </div>
      <Tower
        chosen={@open.map(((ring, _)) => ring.id)}
        on.choose={@chosen = value}
        on.add={add_ring()}
      />
    </aside>
    <main>
      <PylonNotice/>
      if @open is some((ring, job)) {
        // A new pylon gets a new screen, which closes this one's dialogs (replacing.stet).
        <RingScreen key={(replacing.shown, ring.id)} ring={ring} job={job}/>
      } else {
        <div class="empty">
          <h1>"This pylon has no rings yet"</h1>
          <p>"Enter a ring's bolts, wrenches and forces, and the guide works out the order."</p>
          <button class="primary" on.click={add_ring()}>"Design the first ring"</button>
        </div>
      }
    </main>
    if @new_ring.subject is some(start) {
      <Designer
        key="new"
        ring={none}
        start={start}
        is_locked={false}
        on.save={
          (@chosen, @screen) = (value, :guide)
          @new_ring.close()
        }
        on.close={@new_ring.close()}
      />
    }
    <dialog.ConfirmDialog/>
    <toasts.ToastList/>
  </div>
}

view RingScreen(ring: Ring, job: Job) {
  var is_designing = false
  live is_started = saved.pylon.is_started(ring.id)

  <header>
    <hgroup><h1>{ring.name}</h1><p>{words.crew(ring.design)}</p></hgroup>
    <button class="outlined" on.click={@is_designing = true}>
      <Icon name={icons.drafting_compass}/>"Design"
    </button>
    <tabs.Tabs
      id="screens"
      aria-label="Screens"
      items={Screen.all}
      selected={@screen}
      on.select={@screen = value}
    >
      view label(it) { {it.label} }
    </tabs.Tabs>
  </header>
  <tabs.Panel id="screens">
    match @screen {
      :guide => <Guide ring={ring} job={job}/>
      :order => <OrderSheet job={job}/>
      :record => <RecordSheet ring={ring} job={job}/>
    }
  </tabs.Panel>
  if @is_designing {
    <Designer
      key={@is_started}
      ring={copy ring}
      start={Draft.of(ring.name, ring.design)}
      is_locked={@is_started}
      on.save={@is_designing = false}
      on.close={@is_designing = false}
    />
  }
}
