import ./views/header { Header }
import ./views/paper { Paper }

view Page() {
  <div class="app dark">
    <Header/>
    <main>
      <section class="drawing" aria-label="Drawing"><Paper/></section>
    </main>
  </div>
}
