import widgets/dialog
import widgets/toasts
import ./controls { Controls }
import ./jar { Caption, Jar }
import ./journal_sheet { JournalSheet }
import ./masthead { Masthead }
import ./outlook
import ./saving { Saving }
import ./stage { Stage }

view Page() {
  <main class="dark">
    <Saving/>
    <Masthead/>
    <Stage/>
    <footer><Jar/><Caption/><Controls/></footer>
    if outlook.reading == :journal { <JournalSheet on.close={outlook.read(none)}/> }
    <dialog.ConfirmDialog/>
    <toasts.ToastList/>
  </main>
}
