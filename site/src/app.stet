import uploads
import widgets/toasts
import widgets/tooltips
import ./state/files
import ./views/header { Header }
import ./views/paper { Paper }
import ./views/timeline { Timeline }

view Page() {
  <div class="dark">
    <uploads.DropZone
      class="app"
      on.files={if value.first() is some(file) { files.open_session(file) }}
    >
      <Header/>
      <main>
        <section class="drawing" aria-label="Drawing"><Paper/></section>
        <Timeline/>
      </main>
    </uploads.DropZone>
    <toasts.ToastList/>
    <tooltips.Tooltips/>
  </div>
}
