import widgets/tooltips
import ./page/controls { PaceControl, Progress, SeatControls }
import ./page/keys
import ./page/pane { Pane }

view Page() {
  <main class="carriage dark" on.keydown={keys.press(event)}>
    <Pane/>
    <footer class="bar">
      <Progress/>
      <div class="controls"><PaceControl/><SeatControls/></div>
    </footer>
    <tooltips.Tooltips/>
  </main>
}
