import uploads
import widgets/dialog
import widgets/shortcuts
import widgets/toasts
import widgets/tooltips
import ./state/commands
import ./state/files
import ./state/palms
import ./views/closeup { Closeup }
import ./views/header { Header }
import ./views/paper { Paper }
import ./views/report { ReportPanel }
import ./views/timeline { Timeline }
import ./views/toolbar { Toolbar }

view Page() {
  var listener = shortcuts.Listener()

  <div
    class="dark"
    on.mount={palms.watch()}
    on.keydown={
      if @listener.press(event, commands.commands) is some(action) { commands.run(action) }
    }
  >
    <uploads.DropZone
      class="app"
      on.files={if value.first() is some(file) { files.open_session(file) }}
    >
      <Header/>
      <main>
        <section class="drawing" aria-label="Drawing"><Toolbar/><Paper/></section>
        <ReportPanel/>
        <Timeline/>
        <Closeup/>
      </main>
    </uploads.DropZone>
    <dialog.ConfirmDialog/>
    <toasts.ToastList/>
    <tooltips.Tooltips/>
  </div>
}
