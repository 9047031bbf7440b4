import uploads
import widgets/toasts
import ./state/files
import ./views/header { Header }
import ./views/paper { Paper }

view Page() {
  <div class="dark">
    <uploads.DropZone
      class="app"
      on.files={if value.first() is some(file) { files.open_session(file) }}
    >
      <Header/>
      <main>
        <section class="drawing" aria-label="Drawing"><Paper/></section>
      </main>
    </uploads.DropZone>
    <toasts.ToastList/>
  </div>
}
