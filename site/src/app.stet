import widgets/tooltips
import ./page/controls { PaceControl, Progress, SeatControls }
import ./page/diary_pages { DiaryButton, DiaryPages }
import ./page/guide { GuideButton }
import ./page/keys
import ./page/line_ahead { LineAhead }
import ./page/message_slips { OfferSlips }
import ./page/notebook
import ./page/pane { Pane }
import ./page/plate { Plate }

view Page() {
  <main class="carriage dark" on.keydown={keys.press(event)}>
    <Pane/>
    <div class="lap">
      <Plate/>
      if notebook.is_open { <DiaryPages/> }
      <OfferSlips on.undo={notebook.restore(value)}/>
    </div>
    <footer class="bar">
      <Progress/>
      <LineAhead/>
      <div class="controls"><PaceControl/><SeatControls/><DiaryButton/><GuideButton/></div>
    </footer>
    <tooltips.Tooltips/>
  </main>
}
