import ./controls { Controls }
import ./masthead { Masthead }
import ./stage { Stage }

view Page() {
  <main class="dark">
    <Masthead/>
    <Stage/>
    <footer><Controls/></footer>
  </main>
}
