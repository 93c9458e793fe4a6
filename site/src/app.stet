import widgets/toasts
import ./controls { Controls }
import ./jar { Caption, Jar }
import ./masthead { Masthead }
import ./saving { Saving }
import ./stage { Stage }

view Page() {
  <main class="dark">
    <Saving/>
    <Masthead/>
    <Stage/>
    <footer><Jar/><Caption/><Controls/></footer>
    <toasts.ToastList/>
  </main>
}
