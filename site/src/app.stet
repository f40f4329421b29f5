// For Want of a Screw: a bicycle factory where parts move only when a card asks for them.
import ./page/stage { Stage }

view Page() {
  <main class="dark">
    <Stage/>
    <aside><h1>"For Want of a Screw"</h1></aside>
  </main>
}
