import uploads
import widgets/dialog
import widgets/toasts
import widgets/tooltips
import ./state/files
import ./views/closeup { Closeup }
import ./views/header { Header }
import ./views/paper { Paper }
import ./views/report { Report }
import ./views/timeline { Timeline }
import ./views/toolbar { Toolbar }

view Page() {
  <div class="dark">
    <uploads.DropZone
      class="app"
      on.files={if value.first() is some(file) { files.open_session(file) }}
    >
      <Header/>
      <main>
        <section class="drawing" aria-label="Drawing"><Toolbar/><Paper/></section>
        <Report/>
        <Timeline/>
        <Closeup/>
      </main>
    </uploads.DropZone>
    <dialog.ConfirmDialog/>
    <toasts.ToastList/>
    <tooltips.Tooltips/>
  </div>
}
