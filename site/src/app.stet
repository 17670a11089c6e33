// A bolt-by-bolt guide to tightening the ring joints of a cable car pylon.
import widgets/dialog
import widgets/toasts
import ./guide/guide { Guide }
import ./saved
import ./words

view Page() {
  <div class="app">
    <main>
      if saved.pylon.rings.get(min(1, saved.pylon.rings.size - 1)) is some(ring) {
        <header><hgroup><h1>{ring.name}</h1><p>{words.crew(ring.design)}</p></hgroup></header>
        <Guide ring={ring} job={saved.pylon.job(ring)}/>
      }
    </main>
    <dialog.ConfirmDialog/>
    <toasts.ToastList/>
  </div>
}
