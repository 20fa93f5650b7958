// A guide that fills a weekly pill box, one bottle at a time.
import widgets/dialog
import ./screens/bottles { Bottles }
import ./screens/welcome { Welcome }
import ./state

view Page() {
  <div class="page">
    <header class="masthead"><h1>"Pill Box Filler"</h1></header>
    <main class="stack">
      if state.is_unreadable {
        <p class="alert danger" role="alert">
          "What was saved in this browser couldn't be read. Please copy your labels again."
        </p>
      }
      if state.week.bottles.is_empty() {
        <Welcome/>
      } else {
        <Bottles/>
      }
    </main>
    <footer class="muted">
      "This page follows the directions that you enter, and doesn't check them. Ask your pharmacist about any dose. Nothing that you enter leaves this browser."
    </footer>
    <dialog.ConfirmDialog/>
  </div>
}
