// A bolt-by-bolt guide to tightening the ring joints of a cable car pylon.
import site
import widgets/dialog
import widgets/tabs
import widgets/toasts
import ./guide/guide { Guide }
import ./rules/job { Job }
import ./rules/pylon { Ring }
import ./saved
import ./sheets/order_sheet { OrderSheet }
import ./sheets/record_sheet { RecordSheet }
import ./tower { Tower }
import ./words

const config = site.Config { base: "./" }

table Screen | label: Str {
  guide      | "Guide"
  order      | "Order"
  record     | "Record"
}

var screen = Screen.guide

view Page() {
  var chosen = saved.pylon.latest_ring()

  // The chosen ring may have been removed, here or in another tab.
  live open = saved.jobs.first_where(((ring, _)) => ring.id == @chosen) else saved.jobs.first()

  <div class="app">
    <aside>
      <div class="brand-line">
        <div><small>"Pylon Bolt Guide"</small><b>{saved.pylon.name}</b></div>
      </div>
      <Tower chosen={@open.map(((ring, _)) => ring.id)} on.choose={@chosen = value}/>
    </aside>
    <main>
      if @open is some((ring, job)) { <RingScreen key={ring.id} ring={ring} job={job}/> }
    </main>
    <dialog.ConfirmDialog/>
    <toasts.ToastList/>
  </div>
}

view RingScreen(ring: Ring, job: Job) {
  <header>
    <hgroup><h1>{ring.name}</h1><p>{words.crew(ring.design)}</p></hgroup>
    <tabs.Tabs
      id="screens"
      aria-label="Screens"
      items={Screen.all}
      selected={@screen}
      on.select={@screen = value}
    >
      view label(it) { {it.label} }
    </tabs.Tabs>
  </header>
  <tabs.Panel id="screens">
    match @screen {
      :guide => <Guide ring={ring} job={job}/>
      :order => <OrderSheet job={job}/>
      :record => <RecordSheet ring={ring} job={job}/>
    }
  </tabs.Panel>
}
