// A guide that fills a weekly pill box, one bottle at a time.
import widgets/dialog
import ./dialogs/editor { Editor }
import ./screens/bottles { Bottles }
import ./screens/welcome { Welcome }
import ./state

view Page() {
  var is_adding = false

  <div class="page">
    <header class="masthead"><h1>"Pill Box Filler"</h1></header>
    <main class="stack">
      if state.is_unreadable {
        <p class="alert danger" role="alert">
          "What was saved in this browser couldn't be read. Please copy your labels again."
        </p>
      }
      if state.week.bottles.is_empty() {
        <Welcome on.add={@is_adding = true}/>
      } else {
        <Bottles on.add={@is_adding = true}/>
      }
    </main>
    <footer class="muted">
      "This page follows the directions that you enter, and doesn't check them. Ask your pharmacist about any dose. Nothing that you enter leaves this browser."
    </footer>
    if @is_adding { <Editor on.close={@is_adding = false}/> }
    <dialog.ConfirmDialog/>
  </div>
}
