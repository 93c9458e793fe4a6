import widgets/dialog
import widgets/toasts
import widgets/tooltips
import ./commands
import ./controls { Controls }
import ./figures_sheet { FiguresSheet }
import ./guide { Guide }
import ./jar { Caption, Jar }
import ./journal_sheet { JournalSheet }
import ./masthead { Masthead }
import ./outlook
import ./saving { Saving }
import ./stage { Stage }

view Page() {
  <main class="dark" on.keydown={commands.press(event)}>
    <Saving/>
    <Masthead/>
    <Stage/>
    <footer><Jar/><Caption/><Controls/></footer>
    if outlook.reading == :journal { <JournalSheet on.close={outlook.read(none)}/> }
    if outlook.reading == :guide { <Guide on.close={outlook.read(none)}/> }
    if outlook.reading == :figures { <FiguresSheet on.close={outlook.read(none)}/> }
    <tooltips.Tooltips/>
    <dialog.ConfirmDialog/>
    <toasts.ToastList/>
  </main>
}
