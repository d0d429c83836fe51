import ./views/sheet { Sheet }
import ./views/toolbar { Advice, Toolbar }

view Page() {
  <main class="light">
    <header>
      <h1>"Draw a Bicycle " <em>"From Memory"</em></h1>
    </header>
    <div class="easel"><Toolbar/><Sheet/><Advice/></div>
  </main>
}
