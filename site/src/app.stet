import widgets/toasts
import ./views/booth { Booth }
import ./views/cabinet { Cabinet }
import ./views/controls { Controls }

view Page() {
  <div class="room dark">
    <header>
      <hgroup>
        <h1>"The Last Song Loop"</h1>
        <p>"Steer the jukebox until a record repeats. That loop plays all night."</p>
      </hgroup>
    </header>
    <main>
      <Cabinet/>
      <aside>
        <Controls/>
        <Booth/>
      </aside>
    </main>
    <toasts.ToastList/>
  </div>
}
