// For Want of a Screw: a bicycle factory where parts move only when a card asks for them.
import widgets/toasts
import ./page/panel { Panel }
import ./page/stage { Stage }
import ./page/state

view Page() {
  <main class="dark" on.keydown.escape={state.choose(none)}>
    <Stage/>
    <Panel/>
    <toasts.ToastList/>
  </main>
}
