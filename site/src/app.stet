import widgets/toasts
import ./views/cabinet { Cabinet }

view Page() {
  <div class="room dark">
    <header>
      <hgroup>
        <h1>"The Last Song Loop"</h1>
        <p>"Steer the jukebox until a record repeats. That loop plays all night."</p>
      </hgroup>
    </header>
    <main>
      <Cabinet/>
    </main>
    <toasts.ToastList/>
  </div>
}
