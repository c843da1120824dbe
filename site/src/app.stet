// A beat-by-beat juggling editor. The rules are in rules/, what the page remembers is in state/,
// and what it shows is in views/.
import widgets/toasts
import widgets/tooltips
import ./views/header { Header }
import ./views/inspector { Inspector }
import ./views/shelf { Shelf }
import ./views/stage { Stage }
import ./views/timeline { Timeline }
import ./views/transport { Transport }

view Page() {
  <main class="app dark">
    <Header/>
    <Shelf/>
    <Stage/>
    <section class="desk" aria-label="Routine">
      <Transport/>
      <Timeline/>
      <Inspector/>
    </section>
    <toasts.ToastList/>
    <tooltips.Tooltips/>
  </main>
}
