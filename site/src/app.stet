// A beat-by-beat juggling editor. The rules are in rules/, what the page remembers is in state/,
// and what it shows is in views/.
import widgets/dialog
import widgets/toasts
import widgets/tooltips
import ./state/sharing
import ./views/ceiling_report { CeilingReport }
import ./views/header { Header }
import ./views/help { Help }
import ./views/inspector { Inspector }
import ./views/keys
import ./views/replaced_list { ReplacedList }
import ./views/room_panel { RoomPanel }
import ./views/shelf { Shelf }
import ./views/stage { Stage }
import ./views/timeline { Timeline }
import ./views/timing_report { TimingReport }
import ./views/transport { Transport }

view Page() {
  task read_address { sharing.open_shared() }

  <main class="app dark" on.keydown={keys.press_on_page(event)}>
    <Header/>
    <Shelf/>
    <Stage/>
    <div class="side">
      <section class="panel reports" aria-label="Checks" aria-live="polite" tabindex="-1">
        <TimingReport/>
        <CeilingReport/>
      </section>
      <RoomPanel/>
    </div>
    <section class="desk" aria-label="Routine">
      <Transport/>
      <Timeline/>
      <Inspector/>
    </section>
    <Help/>
    <ReplacedList/>
    <dialog.ConfirmDialog/>
    <toasts.ToastList/>
    <tooltips.Tooltips/>
  </main>
}
