import widgets/dialog
import widgets/toasts
import widgets/tooltips
import ./board { Board }
import ./guide { Guide }
import ./hint { Hint }
import ./keys
import ./masthead { Masthead }
import ./outcome { Outcome }
import ./record_book { RecordBook }
import ./records
import ./saving
import ./sound/speaker { BrowserSpeaker, Speaker }
import ./staff { StaffLegend }
import ./toolbar { Toolbar }
import ./transport { Transport }
import ./verdict_panel { VerdictPanel }

with Speaker = BrowserSpeaker {}

// Nothing on the page deletes a song unless it has asked, and been told yes.
claim before saving.delete(_) { dialog.confirm returned true }

// Nor does it forget records.
claim before records.forget(_, _) { dialog.confirm returned true }

view Page() {
  <div class="page light" on.keydown={keys.press(event)}>
    <Masthead/>
    <main>
      <div class="controls">
        <Transport/>
        <Toolbar/>
      </div>
      <Pool/>
      <VerdictPanel/>
      <Guide/>
    </main>
    <RecordBook/>
    if saving.is_warning { <SaveWarning/> }
    <dialog.ConfirmDialog/>
    <tooltips.Tooltips/>
    <toasts.ToastList/>
  </div>
}

view SaveWarning() {
  <div class="save-warning dark" role="alert">
    "Your changes couldn't be saved on this device. "
    <button class="link" on.click={saving.dismiss_warning()}>"Dismiss"</button>
  </div>
}

view Pool() {
  <div class="pool dark">
    <Outcome/>
    <Board/>
    <footer>
      <Hint/>
      <StaffLegend/>
    </footer>
  </div>
}
