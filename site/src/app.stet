// A guide that fills a weekly pill box, one bottle at a time.
import browser
import site
import widgets/dialog
import widgets/tabs
import widgets/toasts
import ./dialogs/editor { Editor }
import ./dialogs/new_week { NewWeekDialog }
import ./dialogs/question
import ./dialogs/slips { SlipsDialog }
import ./dialogs/take_out
import ./navigation { Screen }
import ./parts/pills { Vial }
import ./presses
import ./rules/cabinet { Cabinet }
import ./rules/medicine { Look }
import ./screens/bottles { Bottles }
import ./screens/counting { Counting }
import ./screens/filling { Filling }
import ./screens/refill_list { RefillList }
import ./screens/welcome { Welcome }
import ./state

const config = site.Config { base: "./" }

// No handler undoes a dose, gives up on one, writes one off or forgets a bottle without asking. A
// recount, a new label or a number of boxes goes through take_out, which asks if any tablets have
// to be moved.
claim before Cabinet.take_back(_, _, _) { question.confirm_if_unchanged returned true }
claim before Cabinet.pass_over(_, _, _) { question.confirm_if_unchanged returned true }
claim before Cabinet.spill(_, at) { take_out.confirm_spill(at) returned true }
claim before Cabinet.remove(_, _) { question.confirm_if_unchanged returned true }
claim before Cabinet.recount(_, id, counted) { take_out.confirm_recount(id, counted) returned true }
claim before Cabinet.revise(_, id, revised) { take_out.confirm_revision(id, revised) returned true }
claim before Cabinet.set_box_count(_, count) { take_out.confirm_box_count(count) returned true }
claim before state.start_over() { question.confirm_if_unchanged returned true }

// The other changes that move tablets need no yes, but still check that the box is as it was shown.
claim before Cabinet.place(_, _, _) { question.check_unchanged returned true }
claim before Cabinet.move_to(_, _, _) { question.check_unchanged returned true }

// Nothing is ticked off, counted or agreed to by a press that hasn't been checked for haste. The
// form for a new week stands for a question, since it asks for tablets back.
claim before Cabinet.place(_, _, _) { presses.admit returned true }
claim before Cabinet.mark_counted(_, _) { presses.admit returned true }
claim before Cabinet.move_to(_, _, _) { presses.admit returned true }
claim never uses dialog.confirm except [question.confirm_deliberately]

view Page() {
  var is_adding = false

  <div
    class="page"
    class.asks-with-list={question.is_showing_list}
    on.mount={presses.listen_in(element)}
  >
    <header id="masthead" class="masthead">
      <h1><Vial look={Look {}} holds={14}/>"Pill Box Filler"</h1>
      if not state.cabinet.bottles.is_empty() { <ScreenTabs/> }
    </header>
    <main class="stack">
      if state.is_unreadable {
        <p class="alert danger" role="alert">
          "What was saved in this browser couldn't be read. Please copy your labels again."
        </p>
      }
      if state.cabinet.bottles.is_empty() {
        <Welcome on.add={@is_adding = true}/>
      } else {
        if state.cabinet.has_date_gone_back(state.today) {
          <div class="alert warning row" role="alert">
            "This device's date has gone back, so some days that are still to come are closed, and the page won't fill or change them. "
            "Check the date. To open those days again, start a week on the first of them."
            <button class="primary end" on.click={new_week.choose()}>"Start a week"</button>
          </div>
        } else if state.cabinet.is_over() {
          <div class="alert warning row">
            "This week is over."
            <button class="primary end" on.click={new_week.choose()}>"Start the next week"</button>
          </div>
        }
        <tabs.Panel id="screens">
          match navigation.screen {
            :bottles => <Bottles on.add={@is_adding = true}/>
            :fill => <Filling/>
            :count => <Counting/>
            :refills => <RefillList/>
          }
        </tabs.Panel>
      }
    </main>
    <footer class="muted">
      "This page follows the directions that you enter, and doesn't check them. Ask your pharmacist about any dose. Nothing that you enter leaves this browser."
    </footer>
    if @is_adding { <Editor on.close={@is_adding = false}/> }
    <NewWeekDialog/>
    <SlipsDialog/>
    <dialog.ConfirmDialog/>
    <toasts.ToastList/>
  </div>
}

view ScreenTabs() {
  <tabs.Tabs
    id="screens"
    aria-label="Steps"
    items={Screen.all}
    selected={navigation.screen}
    on.select={navigation.show(value)}
  >
    view label(screen) {
      <span class="step-number" aria-hidden="true">"{Int(screen) + 1}"</span>{screen.label}
    }
  </tabs.Tabs>
}
